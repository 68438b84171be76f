import ./kernel { FakeKernel, FakeProcess, Kernel }

with Kernel = FakeKernel.new()

const after_name = "R 4457 4457 1460 0 -1 4194304 99 0 0 0 0 0 0 0 20 0 1 0 68898 3133440 387 "
  + "18446744073709551615 94088905195520 94088905215401 140720981512896 0 0 0 0 0 0 0 0 0 17 1 0 0 "
  + "0 0 0 94088905231408 94088905233024 94089176358912 140720981514772 140720981514792 "
  + "140720981514792 140720981516267 0\n"

test "reads where a program is, whatever its name" {
  expect parse("4460 ({each("cat", "", "a b", ") R 1 (", "x\ny")}) {after_name}") == Program {
    code_start: 94088905195520,
    code_end: 94088905215401,
    stack_start: 140720981512896,
    is_by_thread: false,
  }
}

test "a thread has no exit signal" {
  expect parse("4461 (cat) {after_name.replace(" 17 ", " -1 ")}")?.is_by_thread == true
}

test "refuses what isn't a stat file" {
  expect parse(each("", "4460 cat", "4460 (cat) R 4457")) is none
}

test "hidden addresses mean that access is lost, unless the memory has gone too" {
  Kernel.processes[42] = FakeProcess { steps: [] }
  var targets = Targets.empty()
  targets.open(42)
  Kernel.fate = :denies_access
  expect targets.read_smaps(0) fails Problem.denied
  expect identify(targets, 0) fails Problem.denied
  Kernel.fate = :starts_setuid_program
  expect identify(targets, 0) fails Problem.missing
}
