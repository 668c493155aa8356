import json

test "repeats are counted by round, and turns for those who stay" {
  first = `{"tables":[[0,1,2,6],[3,4,5]]}`
  saved = `{"members":[{"name":"A"},{"name":"B"},{"name":"C"},{"name":"D"},{"name":"E"},`
    + `{"name":"F"},{"name":"G","last_round":1}],"draw":{"seed":1,"shuffles":1},"played":1,`
    + `"rounds":[`
    + first
    + `,{"tables":[[0,1,3],[2,4,5]]}],`
    + `"old_rounds":[`
    + first
    + `,{"tables":[[0,1,2],[3,4,5]]}]}`

  expect report(json.decode_saved<League>(saved)) == """
    Repeated pairings               Old module  Accepted
    Round 1, 7 players, played               0         0
    Round 2, 6 players                       6         2
    Total                                    6         2

    Turns each at tables for three      1 to 2    1 to 2

    """
}

test "those who stay are those with a seat in the last round" {
  // G is back for it, and has had no turn. C, E and F miss it, and have had two.
  rounds = `[{"tables":[[0,1,2],[3,4,5]]},{"tables":[[0,1,3,6],[2,4,5]]},{"tables":[[0,1,3,6]]}]`
  away = `"absences":[{"from":3,"to":3}]`
  saved = """
    \{"members":[\{"name":"A"},\{"name":"B"},\{"name":"C",{away}},\{"name":"D"},\{"name":"E",{away}},
    \{"name":"F",{away}},\{"name":"G","absences":[\{"from":1,"to":1}]}],
    "draw":\{"seed":1,"shuffles":1},"played":0,"rounds":{rounds},"old_rounds":{rounds}}
    """

  expect report(json.decode_saved<League>(saved)).ends_with("0 to 1    0 to 1\n")
}
