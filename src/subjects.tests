import ./trial { claims_in, trial }

test "a denial isn't dropped from the clause after it" {
  expect claims_in("Avalon was not taller and later than Brio.", trial())[1] == "?"
}

test "a remark that could be about either variety isn't given to one" {
  expect claims_in("Avalon outyielded Brio, with the highest yield.", trial())[1] == "?"
}
