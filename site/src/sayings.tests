import ./figures { Figure }

expect Saying.all.map(saying => saying.is_true()) == [true, false, true, true, false, false]

test "every saying has a trial where it holds, and one where it fails" (saying: Saying) {
  expect saying.trials().any(trial => trial.holds())
  expect saying.trials().any(trial => not trial.holds())
}

test "the trial that decides a saying touches just one control" (saying: Saying) {
  first = saying.trials()[0]
  changed = comparison.differences(first.a, first.b)
  expect changed.count(setting => setting != :opening and setting != :framing) == 1
}

test "a trial holds constant what it says, and shows each change as a change" (saying: Saying) {
  for trial in saying.trials() {
    for setting in comparison.differences(trial.a, trial.b) {
      expect not trial.held.has(setting)
      expect setting.reading(trial.a) != setting.reading(trial.b)
    }
  }
}

test "a width that's listed as constant is the same before it's rounded" (saying: Saying) {
  for trial in saying.trials() {
    held = comparison.constants(trial.a, trial.b)
    expect held.has(:opening) == trial.a.lens.opening().is_near(trial.b.lens.opening(), 1e-9)
    expect held.has(:framing)
      == trial.a.field_width(:subject).is_near(trial.b.field_width(:subject), 1e-9)
  }
}

test "the hyperfocal distances that the last lesson quotes are right" {
  for (taken, quoted) in [(thirds[1].a, 10_500), (thirds[1].b, 5300)] {
    expect Lens { ..taken.lens, focus: quoted }.sharp_zone(30).far is none
    expect Lens { ..taken.lens, focus: quoted - 50 }.sharp_zone(30).far is not none
  }
}

// The depth in front of the focus and in all, by the textbook's formulas and with no rounding.
fn exact_depths(taken: Shot) -> (F64, F64) {
  (f, s) = (F64(taken.lens.focal_length), F64(taken.lens.focus))
  hyperfocal = f * f / (F64(taken.lens.f_number) / 10.0 * F64(taken.limit) / 1000.0) + f
  near = s * (hyperfocal - f) / (hyperfocal + s - 2.0 * f)
  far = if s < hyperfocal { s * (hyperfocal - f) / (hyperfocal - s) } else { F64.infinity() }
  (s - near, far - near)
}

test "no verdict depends on how the sharp zone is rounded" (saying: Saying) {
  for trial in saying.trials() {
    (a, b) = (exact_depths(trial.a), exact_depths(trial.b))
    exact = match trial.prediction {
      :more(:depth) => b.1 >= 1.1 * a.1
      :less(:depth) => a.1 >= 1.1 * b.1
      :third_in_front => [a, b].all(((front, depth)) => 1.0 / 1.1 < 3.0 * front / depth < 1.1)
      else => continue
    }

    expect trial.holds() == exact
  }
}

// A figure for the tree by similar triangles, with no rounding. Its unit doesn't matter here.
fn exact_for_tree(figure: Figure, taken: Shot) -> F64? {
  (f, focus) = (F64(taken.lens.focal_length), F64(taken.lens.focus))
  (subject, tree) = (F64(taken.viewpoint.subject), F64(taken.viewpoint.tree))
  covered = f / F64(taken.lens.f_number) * (tree - focus).abs() / focus
  match figure {
    :circle => covered * f * focus / (focus - f) / tree
    :tree_covered => covered
    :tree_height => subject / tree
    :circle_share | :depth => none
  }
}

test "no verdict depends on how a figure for the tree is rounded" (saying: Saying) {
  for trial in saying.trials() {
    :more(figure) = trial.prediction else continue
    if exact_for_tree(figure, trial.a) is some(a) and exact_for_tree(figure, trial.b) is some(b) {
      expect trial.holds() == (b >= 1.1 * a)
    }
  }
}
