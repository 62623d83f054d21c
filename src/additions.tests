import ./chemistry { Percent }
import ./limits { Limit }
import ./matching { Target }
import ./samples { recipe }
import ./substitution { Weight }

fn gum(name: Str, weight: Grams) -> Portion {
  Portion { material: Material(name, samples.analysis([], 100), "binder"), weight }
}

// The old recipe has these gums for 100 parts of wollastonite, and there's plenty of each.
fn gummed(gums: [Portion], batch: Weight = 1000, step: Weight = 1) -> Job {
  original = gums + recipe([(:wollastonite, 100)])
  Job {
    target: Target { original, tolerances: matching.default_tolerances() },
    stock: original.map(portion => Portion { ..portion, weight: chemistry.max_grams }),
    excluded: [],
    batch,
    step,
  }
}

fn added_weights(job: Job) -> List<Grams> {
  weigh(job, job.rebuild().portions).portions.map(portion => portion.weight)
}

expect added_weights(gummed([gum("cmc", 1), gum("starch", 0), gum("dextrin", 25)]))
  == [10, 0, 250, 0]

test "rounds to the nearest step, with a half going up" {
  expect added_weights(gummed([gum("cmc", 0.049)]))[0] == 0
  expect added_weights(gummed([gum("cmc", 0.05)]))[0] == 1
  expect added_weights(gummed([gum("cmc", 0.25)]))[0] == 3
  expect added_weights(gummed([gum("cmc", 1.249)], step: 5))[0] == 10
  expect added_weights(gummed([gum("cmc", 1.25)], step: 5))[0] == 15
  expect added_weights(gummed([gum("cmc", 1.005)], step: 0.1))[0] == 10.1
}

test "a gum has an LOI of 100 or no oxide" {
  loss: Percent = each(95, 99.999, 100)
  expect Material("dextrin", samples.analysis([], loss)).is_gum()
  expect Material("arabic", samples.analysis([(:calcium, 0.001)], loss)).is_gum() == (loss == 100)
}

test "an excluded gum isn't added, and the others keep their weights" {
  expect added_weights(Job { ..gummed([gum("cmc", 1), gum("dextrin", 2)]), excluded: ["cmc"] })
    == [0, 20, 0]
}

test "a gum is added only if the stock has its weight, as rounded" {
  var job = gummed([gum("cmc", 0.96), gum("dextrin", 2)])
  job.stock[0].weight = 10
  expect added_weights(job) == [10, 20, 0]
  job.stock[0].weight = 9.999
  expect added_weights(job) == [0, 20, 0]
  _ = job.stock.remove(0)
  expect added_weights(job) == [0, 20, 0]
}

test "a gum is added only within its own limit" {
  var job = gummed([gum("cmc", 1), gum("dextrin", 2)])
  job.limits = [Limit { subject: :material("cmc"), most: 1 }]
  expect added_weights(job) == [10, 20, 0]
  job.limits[0].most = 0.99
  expect added_weights(job) == [0, 20, 0]
}

test "a kind's limit counts the blend and the gums above" {
  var job = gummed([gum("cmc", 1), gum("dextrin", 2), gum("starch", 1)])
  bentonite = Material("bentonite", samples.analysis([(:silicon, 100)]), "binder")
  job.stock.push(Portion { material: bentonite, weight: 20 })
  job.limits = [Limit { subject: :kind("binder"), least: 2, most: 6 }]
  expect added_weights(job) == [10, 20, 10, 0]
  job.limits[0].most = 4.99
  expect added_weights(job) == [10, 0, 10, 0]
  job.limits[0].most = 2
  expect added_weights(job) == [0, 0, 0, 0]
}

// So much gum leaves too little flux for a match, but a NO MATCH sheet can have these figures.
test "the largest figures don't overflow" {
  var job = gummed([gum("cmc", 100), gum("dextrin", 1_000_000_000)], 1_000_000_000, 0.001)
  blend = recipe([(:wollastonite, 1_000_000_000)])
  expect weigh(job, blend).portions.map(portion => portion.weight) == [1_000_000_000, 0, 0]
  job.target.original[2].weight = 0.001
  expect weigh(job, blend).portions.all(portion => portion.weight == 0)
}
