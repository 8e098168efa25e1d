import ../rules/joint { Leg }
import ../rules/patterns { Motif }

test "a press rings once for each token, and a bare track is silent" {
  legs = [Leg { length: 9000, carries: [0] }, Leg { length: 300, carries: [0], has_socket: true }]
  var bench = Mill(legs, [Motif.seven_and_three.pattern()]), heard = List<Note>()
  for tick in 0..600 {
    if tick == 300 {
      expect heard.is_empty()
      bench.set_press(1, :fold)
    }

    bench.step()
    heard.append(since(bench, tick))
  }

  tokens = bench.network.stretches[0].pieces.filter(piece => piece.run.count > 1)
  expect tokens.size >= 2
  expect heard.map(note => note.pitch)
    == tokens.map(token => if token.run.color == :blue { 392.0 } else { 523.25 })
}
