// League files that have to go on opening. Don't edit them, or build them from today's types.

// An earlier version saved these. The first has its repeats sooner than the old module's seating,
// and in the second, B has all three turns at the table for three.
pub const saved_with_early_repeats = """
  \{"members":[\{"name":"Resi Huber"},\{"name":"Sepp Maier"},\{"name":"Vroni Gruber"},
  \{"name":"Xaver Brandl"},\{"name":"Zenzi Moser"},\{"name":"Jörg Weiß"},\{"name":"Wastl Lechner"},
  \{"name":"Liesl Bauer"},\{"name":"Korbinian Grünwald"},\{"name":"Traudl Hofer"}],
  "draw":\{"seed":1,"shuffles":1000},"played":0,"rounds":[
  \{"tables":[[6,5,7,2],[0,1,4],[3,8,9]]},\{"tables":[[4,0,5,9],[3,2,7],[6,1,8]]},
  \{"tables":[[5,8,3,0],[9,1,2],[6,4,7]]},\{"tables":[[9,7,1,8],[2,4,5],[3,6,0]]},
  \{"tables":[[2,1,0,6],[8,5,7],[4,3,9]]},\{"tables":[[2,8,6,4],[9,7,0],[5,1,3]]},
  \{"tables":[[3,4,7,1],[6,9,5],[8,0,2]]},\{"tables":[[3,9,2,6],[8,1,5],[7,4,0]]}],"old_rounds":[
  \{"tables":[[3,5,2,1],[8,0,9],[7,6,4]]},\{"tables":[[4,2,3,9],[7,1,8],[6,0,5]]},
  \{"tables":[[3,6,8,2],[0,4,1],[7,9,5]]},\{"tables":[[9,6,3,1],[2,7,0],[5,8,4]]},
  \{"tables":[[0,7,3,4],[1,2,6],[5,8,9]]},\{"tables":[[8,3,0,2],[9,5,4],[7,1,6]]},
  \{"tables":[[6,7,8,5],[1,9,4],[3,2,0]]},\{"tables":[[2,9,4,3],[8,1,7],[6,0,5]]}]}
  """

pub const saved_with_many_turns = """
  \{"members":[\{"name":"A"},\{"name":"B"},\{"name":"C"},\{"name":"D"},\{"name":"E"},\{"name":"F"},
  \{"name":"G"},\{"name":"H"},\{"name":"I"},\{"name":"J"},\{"name":"K"}],
  "draw":\{"seed":1,"shuffles":1000},"played":0,"rounds":[
  \{"tables":[[4,2,9,5],[0,10,8,6],[7,1,3]]},\{"tables":[[3,5,0,10],[8,2,7,4],[9,1,6]]},
  \{"tables":[[2,6,3,4],[7,9,10,0],[1,5,8]]}],"old_rounds":[
  \{"tables":[[5,0,1,6],[9,10,2,4],[7,8,3]]},\{"tables":[[3,4,1,6],[10,7,5,2],[8,9,0]]},
  \{"tables":[[8,2,1,10],[3,6,5,9],[0,7,4]]}]}
  """

// An earlier version saved this one too. Dora leaves after round 4.
pub const saved_with_a_departure = """
  \{"members":[\{"name":"Anna Huber"},\{"name":"Bert"},\{"name":"Cilli"},
  \{"name":"Dora","last_round":4}],"draw":\{"seed":1,"shuffles":1000},"played":1,"rounds":[
  \{"tables":[[3,1,0,2]]},\{"tables":[[1,2,0,3]]},\{"tables":[[1,3,0,2]]},\{"tables":[[0,2,1,3]]},
  \{"tables":[[2,0,1]]},\{"tables":[[1,0,2]]}],"old_rounds":[
  \{"tables":[[3,1,0,2]]},\{"tables":[[1,2,0,3]]},\{"tables":[[1,3,0,2]]},\{"tables":[[0,2,1,3]]},
  \{"tables":[[2,0,1]]},\{"tables":[[1,0,2]]}]}
  """

pub const saved_with_both_spellings = """
  \{"members":[\{"name":"H. Maier"},\{"name":"H.Maier","absences":[\{"from":4,"to":4}]},
  \{"name":"Huber-Maier","last_round":4},\{"name":"D'Angelo"}],"draw":\{"seed":1,"shuffles":1000},
  "played":3,"rounds":[\{"tables":[[3,1,0,2]]},\{"tables":[[1,2,0,3]]},\{"tables":[[1,3,0,2]]},
  \{"tables":[[3,2,0]]},\{"tables":[[3,0,1]]}],"old_rounds":[\{"tables":[[3,1,0,2]]},
  \{"tables":[[1,2,0,3]]},\{"tables":[[1,3,0,2]]},\{"tables":[[3,2,0]]},\{"tables":[[3,0,1]]}]}
  """

pub const sixteen_without_repeats = """
  \{"members":[\{"name":"Resi Huber"},\{"name":"Sepp Maier"},\{"name":"Vroni Gruber"},
  \{"name":"Xaver Brandl"},\{"name":"Zenzi Moser"},\{"name":"Jörg Weiß"},\{"name":"Wastl Lechner"},
  \{"name":"Liesl Bauer"},\{"name":"Korbinian Grünwald"},\{"name":"Traudl Hofer"},
  \{"name":"Alois Pichler"},\{"name":"Kathi Wimmer"},\{"name":"Schorsch Aigner"},
  \{"name":"Annamirl Stadler"},\{"name":"Beppo Riedl"},\{"name":"Gretl Obermüller"}],
  "draw":\{"seed":1,"shuffles":1000},"played":0,"rounds":[
  \{"tables":[[11,13,4,9],[7,1,6,12],[8,2,15,0],[10,5,3,14]]},
  \{"tables":[[1,9,14,2],[5,11,12,15],[8,6,13,10],[4,7,0,3]]},
  \{"tables":[[10,12,4,2],[7,14,11,8],[3,1,15,13],[0,6,5,9]]},
  \{"tables":[[13,5,7,2],[9,3,8,12],[0,1,10,11],[6,15,4,14]]},
  \{"tables":[[12,0,13,14],[2,11,6,3],[8,4,5,1],[9,10,15,7]]}],"old_rounds":[
  \{"tables":[[11,13,4,14],[7,1,6,12],[8,9,15,0],[10,5,3,2]]},
  \{"tables":[[1,9,14,2],[5,11,12,15],[8,6,13,10],[4,7,0,3]]},
  \{"tables":[[12,0,2,4],[6,14,11,8],[3,1,15,10],[13,7,5,9]]},
  \{"tables":[[9,10,7,4],[13,3,8,12],[0,1,5,11],[6,15,2,14]]},
  \{"tables":[[12,10,3,14],[2,0,6,13],[8,4,5,1],[9,11,15,7]]}]}
  """

pub const four_over_five_rounds = """
  \{"members":[\{"name":"Anna"},\{"name":"Bert"},\{"name":"Cilli"},\{"name":"Dora"}],
  "draw":\{"seed":1,"shuffles":1000},"played":1,"rounds":[\{"tables":[[3,1,0,2]]},
  \{"tables":[[1,2,0,3]]},\{"tables":[[1,3,0,2]]},\{"tables":[[3,2,1,0]]},\{"tables":[[2,3,0,1]]}],
  "old_rounds":[\{"tables":[[3,1,0,2]]},
  \{"tables":[[1,2,0,3]]},\{"tables":[[1,3,0,2]]},\{"tables":[[3,2,1,0]]},\{"tables":[[2,3,0,1]]}]}
  """

// Emil and Fanni miss round 2, and Gustl never plays.
pub const saved_with_absences = """
  \{"members":[\{"name":"Anna"},\{"name":"Bert"},\{"name":"Cilli"},\{"name":"Dora"},\{"name":"Emil",
  "absences":[\{"from":2,"to":2}]},\{"name":"Fanni","absences":[\{"from":2,"to":2}]},
  \{"name":"Gustl","last_round":0}],"draw":\{"seed":1,"shuffles":1000},"played":1,
  "rounds":[\{"tables":[[0,1,2],[3,4,5]]},\{"tables":[[0,1,2,3]]},\{"tables":[[0,3,4],[1,2,5]]}],
  "old_rounds":[\{"tables":[[0,1,2],[3,4,5]]},\{"tables":[[0,1,2,3]]},
  \{"tables":[[0,3,4],[1,2,5]]}]}
  """

// The member with the longest name leaves after round 1.
pub const saved_with_a_long_name = """
  \{"members":[\{"name":"Resi"},\{"name":"Jörg Weiß"},\{"name":"Sepp"},
  \{"name":"Korbinian Grünwald","last_round":1}],"draw":\{"seed":1,"shuffles":1000},"played":0,
  "rounds":[\{"tables":[[3,1,0,2]]},\{"tables":[[2,0,1]]}],"old_rounds":[\{"tables":[[3,1,0,2]]},
  \{"tables":[[2,0,1]]}]}
  """
