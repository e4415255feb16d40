import ./samples

test "a group's report tells the modules that failed from those that are still compiling" {
  build = samples.build_of(["a; import b; ?", "b; import c; !", "c; ?"])
  expect reasons_to_wait(plans.plan(Loaded(), build)[0], build)
    == ["b didn't compile", "a, c are still compiling"]
}
