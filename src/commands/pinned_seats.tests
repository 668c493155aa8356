// The same input has to give the same seats as in earlier versions, so the searches have to go on
// making the same choices.
import server/scenarios { run_command, write_file }
import ./running { output_of, refusal, replanned, with_players }

const eighteen = "\u{feff}Resi Huber\r\nSepp Maier\r\nVroni Gruber\r\nXaver Brandl\r\n"
  + "Zenzi Moser\r\nJörg Weiß\r\nWastl Lechner\r\nLiesl Bauer\r\nKorbinian Grünwald\r\n\r\n"
  + "  Traudl Hofer\r\nAlois Pichler\r\nKathi Wimmer\r\nSchorsch Aigner\r\nAnnamirl Stadler\r\n"
  + "Beppo Riedl\r\nGretl Obermüller\r\nToni Eder\r\nH. Maier\r\n"

test "a plan and then a short absence give the same seats as they always have" with scenarios {
  with_players(() => {
    write_file("players.txt", eighteen)
    expect output_of("plan league.json --players players.txt --rounds 7 --seed 7 --shuffles 50")
      == "Seated 18 players for 7 rounds.\nRepeated pairings: 17 (the old module had 42).\n"
    expect run_command("plan league.json --players players.txt --rounds 3")
      == refusal(`"league.json": it already exists`)
    expect output_of("away league.json h.maier --from 2 --to 2") == replanned("round 2", 16, 40)
    expect output_of("cards league.json 2") == """
      ┌────────────────────────────┐
      │ Round 2, table 1           │
      ├────────────────────────────┤
      │ Seat 1  Korbinian Grünwald │
      │ Seat 2  Vroni Gruber       │
      │ Seat 3  Gretl Obermüller   │
      │ Seat 4  Resi Huber         │
      └────────────────────────────┘

      ┌────────────────────────────┐
      │ Round 2, table 2           │
      ├────────────────────────────┤
      │ Seat 1  Traudl Hofer       │
      │ Seat 2  Kathi Wimmer       │
      │ Seat 3  Liesl Bauer        │
      │ Seat 4  Sepp Maier         │
      └────────────────────────────┘

      ┌────────────────────────────┐
      │ Round 2, table 3           │
      ├────────────────────────────┤
      │ Seat 1  Annamirl Stadler   │
      │ Seat 2  Xaver Brandl       │
      │ Seat 3  Wastl Lechner      │
      └────────────────────────────┘

      ┌────────────────────────────┐
      │ Round 2, table 4           │
      ├────────────────────────────┤
      │ Seat 1  Jörg Weiß          │
      │ Seat 2  Zenzi Moser        │
      │ Seat 3  Toni Eder          │
      └────────────────────────────┘

      ┌────────────────────────────┐
      │ Round 2, table 5           │
      ├────────────────────────────┤
      │ Seat 1  Alois Pichler      │
      │ Seat 2  Beppo Riedl        │
      │ Seat 3  Schorsch Aigner    │
      └────────────────────────────┘


      """
  })
}
