test "the help is the rules and then the commands, in 80 columns" {
  expect lines().join("\n") == "{rules}\n\n{commands}"
  expect lines().all(line => line.size <= 80)
}

test "the help explains mission control's commands, and undo" {
  usage = each("advise ", "follow N ", "go ", "undo ")
  expect lines().any(line => line.starts_with(usage))
}
