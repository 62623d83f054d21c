#!/bin/sh
# Tests the output and exit codes of the built program, $PROGRAM. Each check runs in an empty folder
# of its own, and makes the files that it needs there.
set -eu

example=$(cd "$(dirname "$0")/../example" && pwd)

# Runs the program on the three files in this folder.
glaze() { "$PROGRAM" recipe.csv analyses.csv stock.csv "$@"; }

# Runs a command, saves what it prints in the files out and err, and checks its exit code.
expect_exit() {
  expected_code=$1
  shift
  code=0
  "$@" > out 2> err || code=$?
  if [ "$code" != "$expected_code" ]; then
    echo "$*: expected exit code $expected_code, but got $code: $(cat err)"
    exit 1
  fi
}

expect_text() {
  grep -qF -- "$2" "$1" || { echo "expected '$2' in $1, but got: $(cat "$1")"; exit 1; }
}

expect_no_text() {
  if grep -qF -- "$2" "$1"; then echo "expected no '$2' in $1, but got: $(cat "$1")"; exit 1; fi
}

# Checks that the weights on the sheet in the file out add up to $1 grams, and that there are at
# most $2 of them. A weight is the third word from the end of its line.
expect_weights() {
  awk -v batch="$1" -v most="$2" '
    /^Material / { in_table = 1; next }
    /^$/ { in_table = 0 }
    in_table { total += $(NF - 2); count++ }
    END { exit !(total == batch && count <= most) }
  ' out || { echo "expected $1 g of at most $2 materials, but got: $(cat out)"; exit 1; }
}

write_example() { cp "$example"/*.csv .; }

# The example, with as much of each material as a weight can be.
write_warehouse() {
  write_example
  sed '2,$s/,.*/,1000000000/' "$example/stock.csv" > stock.csv
}

# Analyses of m0 to m300, and a stock of 200 g each of all but m0. It writes no recipe.
write_large_shelf() {
  awk 'BEGIN {
    print "material,Na2O,K2O,CaO,MgO,B2O3,Al2O3,SnO2,SiO2,LOI" > "analyses.csv"
    print "material,grams" > "stock.csv"
    seed = 1
    for (material = 0; material <= 300; material++) {
      row = "m" material
      left = 100
      for (column = 0; column < 8; column++) {
        seed = seed * 16807 % 2147483647
        percent = seed % 12 + (column == 7) * 10
        row = row "," percent
        left -= percent
      }
      print row "," left > "analyses.csv"
      if (material > 0) print "m" material ",200" > "stock.csv"
    }
  }'
}

write_recipe() { printf '%s\n' material,parts "$@" > recipe.csv; }

# Runs the function that's named, in a new folder of that name.
check() { (echo "$1"; mkdir "$1"; cd "$1"; "$1"); }

missing_files() {
  expect_exit 2 glaze --batch 1
  expect_text err 'no such file or folder'
}
check missing_files

usage() {
  expect_exit 0 "$PROGRAM" --help
  expect_text out usage
}
check usage

readme_examples() {
  write_example
  expect_exit 0 glaze --batch 1000 --step 0.5 --exclude 'Delft frit'
  expect_weights 1000 6
  expect_no_text out 'Delft frit'
  if grep -vxFf "$example/../README.md" out; then echo 'README.md lacks those lines'; exit 1; fi

  expect_exit 0 glaze --batch 1000 --step 0.5 --exclude 'Delft frit' --min clay=8 --max clay=10
  expect_weights 1000 7
  expect_text out 'clay       8.00  10.00  8.00  10.00'
}
check readme_examples

too_little_tin() {
  write_example
  expect_exit 1 glaze --batch 3000 --exclude 'Delft frit'
  expect_weights 3000 6
  expect_text out 'outside the tolerance for SnO2.'
}
check too_little_tin

# Gum doesn't hide the shortage by padding the batch.
too_little_tin_and_much_gum() {
  write_example
  echo 'Gum arabic,,,,,,1,1.5,0.5,,,,,,,97' >> analyses.csv
  echo 'Gum arabic,1000' >> stock.csv
  expect_exit 1 glaze --batch 3000 --exclude 'Delft frit'
  expect_text out 'outside the tolerance for SnO2.'
  expect_no_text out 'Gum arabic'
}
check too_little_tin_and_much_gum

largest_batch_in_finest_steps() {
  write_warehouse
  expect_exit 0 glaze --batch 1000000000 --step 0.001 --exclude 'Delft frit'
  expect_text out ' 1000000000.000 '

  expect_exit 1 glaze --batch 1000000000 --step 0.001 --min clay=33.33 --max clay=33.33
  expect_text out 'clay       8.00  33.33  33.33  33.33'
  expect_text out 'A blend matches without the limits.'
}
check largest_batch_in_finest_steps

gums() { awk -v cells="$1" 'BEGIN { for (gum = 1; gum <= 1000; gum++) print "g" gum "," cells }'; }

# The limit has room for half of them.
thousand_gums() {
  write_warehouse
  gums 'binder,,,,,,,,,,,,,,100' >> analyses.csv
  gums 0.1 >> recipe.csv
  gums 1000000 >> stock.csv
  expect_exit 0 glaze --batch 1000000000 --step 0.001 --max binder=50
  expect_text out 'g500      1000000.000'
  expect_text err 'g501 is left off the sheet, since 1000000.000 g would break a --max'
}
check thousand_gums

# No jar is enough for more than a fifth of the batch.
large_shelf() {
  write_large_shelf
  write_recipe m0,1 m1,1 m2,1
  expect_exit 0 glaze --batch 1000
  expect_weights 1000 8
}
check large_shelf

old_recipe_of_five_whole_jars() {
  write_large_shelf
  write_recipe m1,1 m2,1 m3,1 m4,1 m5,1
  expect_exit 0 glaze --batch 1000 --tolerance SiO2=0.0001
  expect_weights 1000 5
}
check old_recipe_of_five_whole_jars

# Each material is also of one of three kinds, which have limits too.
limit_on_every_material() {
  write_large_shelf
  write_recipe m1,1 m2,1 m3,1 m4,1 m5,1
  awk '{ print $0 "," (NR == 1 ? "kind" : "k" NR % 3) }' analyses.csv > kinds.csv
  mv kinds.csv analyses.csv
  limits=$(awk -F, 'NR > 1 { print "--max " $1 "=15" }' stock.csv)
  expect_exit 0 glaze --batch 1000 $limits --min k0=60 --max k1=0
  expect_weights 1000 8

  expect_exit 3 glaze --batch 1000 $limits --min k0=60 --min k1=41
  expect_text err limits
}
check limit_on_every_material

# Its parts are uneven, and m0 isn't in stock. Pruning a swap of that would take far longer than the
# search does.
old_recipe_of_every_material() {
  write_large_shelf
  awk -F, '{ print $1 "," (NR == 1 ? "parts" : 10 + NR % 7) }' analyses.csv > recipe.csv
  expect_exit 0 glaze --batch 1000 --step 0.1
  expect_weights 1000 8
}
check old_recipe_of_every_material

# A twin takes the place of the one material that isn't in stock, wherever it is on the shelf.
twin_at_the_end_of_the_shelf() {
  write_large_shelf
  twin=$(sed -n 's/^m0,/twin,/p' analyses.csv)
  echo "$twin" >> analyses.csv
  echo 'twin,400' >> stock.csv
  write_recipe m0,4 m1,2 m2,2 m3,2.001
  expect_exit 0 glaze --batch 1000 --tolerance SiO2=0.001
  expect_weights 1000 4
}
check twin_at_the_end_of_the_shelf
