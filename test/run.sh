#!/bin/sh
# Tests the output and exit codes of the built program, $PROGRAM. It runs in an empty folder.
set -eu

# Runs a command, saves what it prints in the files out and err, and checks its exit code.
expect_exit() {
  expected_code=$1
  shift
  code=0
  "$@" > out 2> err || code=$?
  if [ "$code" != "$expected_code" ]; then
    echo "$*: expected exit code $expected_code, but got $code: $(cat err)"
    exit 1
  fi
}

expect_text() {
  grep -qF -- "$2" "$1" || { echo "expected '$2' in $1, but got: $(cat "$1")"; exit 1; }
}

expect_exit 2 "$PROGRAM" missing missing missing --batch 1
expect_text err 'no such file or folder'

expect_exit 0 "$PROGRAM" --help
expect_text out usage

# Checks that the weights on the sheet in the file out add up to $1 grams, and that there are at
# most $2 of them. A weight is the third word from the end of its line.
expect_weights() {
  awk -v batch="$1" -v most="$2" '
    /^Material / { in_table = 1; next }
    /^$/ { in_table = 0 }
    in_table { total += $(NF - 2); count++ }
    END { exit !(total == batch && count <= most) }
  ' out || { echo "expected $1 g of at most $2 materials, but got: $(cat out)"; exit 1; }
}

example=$(dirname "$0")/../example
glaze() { "$PROGRAM" "$example/recipe.csv" "$example/analyses.csv" "$@"; }

# The README's examples, and then a batch for which there's too little tin.
expect_exit 0 glaze "$example/stock.csv" --batch 1000 --step 0.5 --exclude 'Delft frit'
expect_weights 1000 6
if grep -q 'Delft frit' out; then echo 'the excluded frit is on the sheet'; exit 1; fi

expect_exit 0 glaze "$example/stock.csv" --batch 1000 --step 0.5 --exclude 'Delft frit' \
  --min clay=8 --max clay=10
expect_weights 1000 7
expect_text out 'clay       8.00  10.00  8.00  10.00'

expect_exit 1 glaze "$example/stock.csv" --batch 3000 --exclude 'Delft frit'
expect_weights 3000 6
expect_text out 'outside the tolerance for SnO2.'

# Gum doesn't hide that shortage by padding the batch.
{ cat "$example/analyses.csv"; echo 'Gum arabic,,,,,,1,1.5,0.5,,,,,,,97'; } > gum-analyses.csv
{ cat "$example/stock.csv"; echo 'Gum arabic,1000'; } > gum-stock.csv
expect_exit 1 "$PROGRAM" "$example/recipe.csv" gum-analyses.csv gum-stock.csv \
  --batch 3000 --exclude 'Delft frit'
expect_text out 'outside the tolerance for SnO2.'
if grep -q 'Gum arabic' out; then echo 'gum is on the sheet'; exit 1; fi

# The largest batch, in the finest steps.
sed '2,$s/,.*/,1000000000/' "$example/stock.csv" > warehouse.csv
expect_exit 0 glaze warehouse.csv --batch 1000000000 --step 0.001 --exclude 'Delft frit'
expect_text out ' 1000000000.000 '
expect_exit 1 glaze warehouse.csv --batch 1000000000 --step 0.001 --min clay=33.33 --max clay=33.33
expect_text out 'clay       8.00  33.33  33.33  33.33'
expect_text out 'A blend matches without the limits.'

# That batch with 1,000 gums, of which a limit has room for half.
gums() { awk -v cells="$1" 'BEGIN { for (gum = 1; gum <= 1000; gum++) print "g" gum "," cells }'; }
{ cat "$example/analyses.csv"; gums 'binder,,,,,,,,,,,,,,100'; } > gum-analyses.csv
{ cat "$example/recipe.csv"; gums 0.1; } > gum-recipe.csv
{ cat warehouse.csv; gums 1000000; } > gum-stock.csv
expect_exit 0 "$PROGRAM" gum-recipe.csv gum-analyses.csv gum-stock.csv \
  --batch 1000000000 --step 0.001 --max binder=50
expect_text out 'g500      1000000.000'
expect_text err 'g501 is left off the sheet, since 1000000.000 g would break a --max'

# A shelf of 300 materials, none of which is enough for more than a fifth of the batch.
awk 'BEGIN {
  print "material,Na2O,K2O,CaO,MgO,B2O3,Al2O3,SnO2,SiO2,LOI" > "analyses.csv"
  print "material,grams" > "stock.csv"
  seed = 1
  for (material = 0; material <= 300; material++) {
    row = "m" material
    left = 100
    for (column = 0; column < 8; column++) {
      seed = seed * 16807 % 2147483647
      percent = seed % 12 + (column == 7) * 10
      row = row "," percent
      left -= percent
    }
    print row "," left > "analyses.csv"
    if (material > 0) print "m" material ",200" > "stock.csv"
  }
}'
printf 'material,parts\nm0,1\nm1,1\nm2,1\n' > recipe.csv
expect_exit 0 "$PROGRAM" recipe.csv analyses.csv stock.csv --batch 1000
expect_weights 1000 8

# From the same shelf, an old recipe of five whole jars can be weighed.
printf 'material,parts\nm1,1\nm2,1\nm3,1\nm4,1\nm5,1\n' > recipe.csv
expect_exit 0 "$PROGRAM" recipe.csv analyses.csv stock.csv --batch 1000 --tolerance SiO2=0.0001
expect_weights 1000 5

# Every one of those materials has a limit, and is of one of three kinds that have limits too.
awk '{ print $0 "," (NR == 1 ? "kind" : "k" NR % 3) }' analyses.csv > kinds.csv
limits=$(awk -F, 'NR > 1 { print "--max " $1 "=15" }' stock.csv)
expect_exit 0 "$PROGRAM" recipe.csv kinds.csv stock.csv --batch 1000 $limits --min k0=60 --max k1=0
expect_weights 1000 8
expect_exit 3 "$PROGRAM" recipe.csv kinds.csv stock.csv --batch 1000 $limits --min k0=60 --min k1=41
expect_text err limits

# An old recipe of all 301 materials, with uneven parts and one that isn't in stock. Pruning a swap
# of that would take far longer than the search does.
awk -F, '{ print $1 "," (NR == 1 ? "parts" : 10 + NR % 7) }' analyses.csv > recipe.csv
expect_exit 0 "$PROGRAM" recipe.csv analyses.csv stock.csv --batch 1000 --step 0.1
expect_weights 1000 8

# A twin takes the place of the one material that isn't in stock, wherever it is on the shelf.
sed -n 's/^m0,/twin,/p' analyses.csv > twin.csv
cat twin.csv >> analyses.csv
echo 'twin,400' >> stock.csv
printf 'material,parts\nm0,4\nm1,2\nm2,2\nm3,2.001\n' > recipe.csv
expect_exit 0 "$PROGRAM" recipe.csv analyses.csv stock.csv --batch 1000 --tolerance SiO2=0.001
expect_weights 1000 4
