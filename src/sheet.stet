// Words the result for the potter.
import printf
import unicode
import ./additions
import ./cautions { Caution }
import ./chemistry { Grams, Portion, Thousandths, firing_loss, formula_decimals, unity }
import ./expansion
import ./oxides { Oxide }
import ./substitution { Job, Obstacle, Substitute }

// Each section ends with a newline, so joining them leaves a blank line between.
pub fn render(job: Job, substitute: Substitute) -> Text {
  claim result.starts_with(if substitute.is_match() { "MATCH" } else { "NO MATCH" })

  portions = substitute.portions
  var sections: List<Text> = [
    verdict(substitute) + caution_lines(job, portions),
    weighing(job, portions),
  ]
  if on_top(job, portions) is some(section) { sections.push(section) }
  if shares(job, portions) is some(section) { sections.push(section) }
  sections.push(differences(job, substitute))
  sections.push(firing(job, portions) + expansion_change(job, portions))
  sections.join("\n")
}

fn verdict(substitute: Substitute) -> Text {
  claim result.starts_with(if substitute.is_match() { "MATCH" } else { "NO MATCH" })

  if substitute.is_match() {
    return "MATCH: as weighed, this blend meets every oxide tolerance.\n"
  }

  symbols = substitute.misses.map(oxide => oxide.symbol).join(", ")
  var lines = "NO MATCH: the closest blend found is outside the tolerance for {symbols}.\n"
  if substitute.is_scale_too_coarse {
    lines.add("A blend matches before rounding, so try a finer scale or a larger batch.\n")
  }

  if substitute.matches_without_limits { lines.add("A blend matches without the limits.\n") }
  lines
}

table ending(reason: cautions.Reason) -> Str {
  :lacked_before   => "which the old glaze doesn't have"
  :more_in_formula => "and the new glaze has more than the old"
  :more_by_weight  => "and the new glaze has more by weight than the old"
  :new_source      => "and the old recipe didn't use it"
}

fn caution_lines(job: Job, portions: [Portion]) -> Text {
  cautions.for_blend(job.target.original, portions)
    .map(caution => {
      Caution { oxide, at, reason } = caution
      name = printf.replace_control_chars(portions[at].material.name)
      "CAUTION: {name} brings in {oxide.name} ({oxide.symbol}), {ending(reason)}.\n"
    })
    .join("")
}

// Shows as many decimals as the scale does, which loses nothing from a whole number of its steps.
fn on_scale(weight: Thousandths, step: Grams) -> Text { F64(weight).to_fixed(decimals_of(step)) }

fn decimals_of(step: Grams) -> Int { step.text().without_trailing_zeros().cut('.').1?.size else 0 }

fn grams(weight: Thousandths) -> Text { "{weight.text().without_trailing_zeros()} g" }

// The running total is for weighing everything into one bowl.
fn weighing(job: Job, portions: [Portion]) -> Text {
  var rows: List<List<Text>> = [["Material", "Grams", "Running total", "Percent"]]
  var total: Thousandths = 0
  for portion in portions.filter(line => line.weight > 0).sorted_by(line => -line.weight.units) {
    total += portion.weight
    percent = 100.0 * F64(portion.weight) / F64(job.batch)
    rows.push([
      portion.material.name,
      on_scale(portion.weight, job.step),
      on_scale(total, job.step),
      percent.to_fixed(2),
    ])
  }

  title = "Weighing sheet for {grams(job.batch)}, in steps of {grams(job.step)}"
  "{title}\n{unicode.format_table(rows, [:left, :right, :right, :right])}"
}

fn on_top(job: Job, portions: [Portion]) -> Text? {
  var rows: List<List<Text>> = [["Material", "Grams"]]
  for addition in additions.weigh(job, portions).portions {
    if addition.weight > 0 {
      rows.push([addition.material.name, on_scale(addition.weight, job.step)])
    }
  }

  if rows.size == 1 { return none }
  "Additions, on top of the batch\n{unicode.format_table(rows, [:left, :right])}"
}

fn shares(job: Job, portions: [Portion]) -> Text? {
  var rows: List<List<Text>> = [["Name", "Old", "New", "Min", "Max"]]
  for subject in job.subjects {
    limit = job.limits.first_where(limit => limit.subject == subject)
    if subject is :material(_) and limit is none { continue }
    rows.push([
      subject.label(),
      subject.share_of(job.target.original).to_fixed(2),
      subject.share_of(portions).to_fixed(2),
      limit?.least?.text() else "-",
      limit?.most?.text() else "-",
    ])
  }

  if rows.size == 1 { return none }
  title = "Shares, in percent of the raw weight"
  "{title}\n{unicode.format_table(rows, [:left, :right, :right, :right, :right])}"
}

// A change that rounds to zero has no sign.
fn signed(change: F64, decimals: Int) -> Text {
  digits = change.abs().to_fixed(decimals)
  if digits == F64(0).to_fixed(decimals) {
    digits
  } else if change > 0.0 {
    "+{digits}"
  } else {
    "-{digits}"
  }
}

fn differences(job: Job, substitute: Substitute) -> Text {
  var rows: List<List<Text>> = [["Oxide", "Old", "New", "Difference", "Tolerance"]]
  for oxide in Oxide.all {
    before = unity(job.target.original, oxide)
    after = unity(substitute.portions, oxide)
    if before == 0.0 and after == 0.0 { continue }
    var row: List<Text> = [
      oxide.symbol,
      before.to_fixed(formula_decimals),
      after.to_fixed(formula_decimals),
      signed(after - before, formula_decimals),
      job.target.tolerance(oxide).text(),
    ]

    if substitute.misses.has(oxide) {
      row.push(if after > before { "too high" } else { "too low" })
    }

    rows.push(row)
  }

  title = "Unity formula, in moles for each mole of flux"
  "{title}\n{unicode.format_table(rows, [:left, :right, :right, :right, :right])}"
}

fn firing(job: Job, portions: [Portion]) -> Text {
  before = firing_loss(job.target.original)
  after = firing_loss(portions)
  fired = F64(job.batch) * (1.0 - after / 100.0)
  "Loss in firing: {before.to_fixed(1)}% old, {after.to_fixed(1)}% new. The batch fires to {fired.to_fixed(1)} g.\n"
}

fn expansion_change(job: Job, portions: [Portion]) -> Text {
  before = expansion.estimate(job.target.original)
  after = expansion.estimate(portions)
  figures = "{before.to_fixed(1)} old, {after.to_fixed(1)} new, change {signed(after - before, 1)}"
  line = "Estimated thermal expansion (10^-7/K): {figures}.\n"
  if expansion.is_about_the_same(before, after) { return line }
  "{line}The new glaze is more likely to {if after > before { "craze" } else { "shiver" }}.\n"
}

// These aren't part of the sheet, which may name a gum only in the table of additions.
pub fn warnings(job: Job, substitute: Substitute) -> List<Text> {
  analysis_warnings(job, substitute.portions) + gum_warnings(job, substitute.portions)
}

// The subjects give the order of the analyses.
fn analysis_warnings(job: Job, portions: [Portion]) -> List<Text> {
  doubtful = (job.target.original + portions).filter(
    portion => portion.weight > 0 and portion.material.analysis.is_doubtful()
  )
  job.subjects.filter_map(subject => {
    :material(name) = subject else return none
    portion = try doubtful.first_where(portion => portion.material.name == name)
    total = portion.material.analysis.total_with_loss().text().without_trailing_zeros()
    "check the analysis of {name}, which comes to {total}% with its LOI"
  })
}

fn gum_warnings(job: Job, portions: [Portion]) -> List<Text> {
  additions.weigh(job, portions).omissions.map(gum => {
    wanted = chemistry.in_grams(gum.wanted_milligrams).to_fixed(decimals_of(job.step))
    reason = match gum.reason {
      :short_stock(in_stock) => "is more than the {grams(in_stock)} in stock"
      :over_a_limit => "would break a --max on it or its kind"
    }

    "{gum.name} is left off the sheet, since {wanted} g {reason}"
  })
}

pub fn explain(job: Job, obstacle: Obstacle) -> Text {
  match obstacle {
    :uneven_batch => "a batch of {grams(job.batch)} isn't a whole number of {grams(job.step)} steps"
    :no_flux_in_recipe => "the old recipe has no flux, so it has no unity formula"
    :no_flux_in_stock =>
      "none of the usable stock has a flux, so no blend of it has a unity formula"
    :short_stock(steps) =>
      "the usable stock comes to {grams(job.step * steps)}, which is less than the batch"
    :impossible_limits(alone) => {
      which = if alone is some(limit) {
        "the limits on {limit.subject.label()}"
      } else {
        "all of the limits at once"
      }

      "no weighable blend of the usable stock, with some flux in it, keeps {which}"
    }
    :unsolved => "no blend could be worked out, because the figures differ too greatly in size"
  }
}
