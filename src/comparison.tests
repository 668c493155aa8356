import json

test "repeats are counted by round, and turns for those who stay" {
  first = `{"tables":[[0,1,2,6],[3,4,5]]}`
  saved = `{"members":[{"name":"A"},{"name":"B"},{"name":"C"},{"name":"D"},{"name":"E"},`
    + `{"name":"F"},{"name":"G","last_round":1}],"draw":{"seed":1,"shuffles":1},"played":1,`
    + `"rounds":[`
    + first
    + `,{"tables":[[0,1,3],[2,4,5]]}],`
    + `"old_rounds":[`
    + first
    + `,{"tables":[[0,1,2],[3,4,5]]}]}`

  expect report(json.decode_saved<League>(saved)) == """
    Repeated pairings               Old module  Accepted
    Round 1, 7 players, played               0         0
    Round 2, 6 players                       6         2
    Total                                    6         2

    Turns each at tables for three      1 to 2    1 to 2

    """
}
