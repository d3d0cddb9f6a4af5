// Saving the chart with --chart.
import server/scenarios { read_file, read_file_bytes, run_command, write_file }
import ../main { wav_file, with_examples, write_practice }

with scenarios

test "a chart is saved, and can be drawn again" {
  with_examples(() => {
    write_practice()
    expect run_command("kit phrase.wav --chart c.svg").exit_code == 0
    expect read_file("c.svg") is some(unmarked) and unmarked.contains("gin at 1.590 s")
    expect run_command("kit phrase.wav --marks marks.txt --chart c.svg").exit_code == 0
    expect read_file("c.svg") is some(marked) and marked.contains("Repetition 3")
  })
}

test "a chart never replaces one of her own files" {
  path = each("phrase.wav", "marks.txt", "kit/gin/a.wav")
  with_examples(() => {
    write_practice()
    before = read_file_bytes(path)
    refused = run_command("kit phrase.wav --chart {path}")
    expect refused.exit_code == 2 and refused.stderr.contains("it isn't an earlier chart")
    expect refused.stdout == run_command("kit phrase.wav").stdout
    expect read_file_bytes(path) == before
  })
}

test "a recording's name can't break the chart" {
  odd = each("\u{fffe}", "\u{ffff}", "\u{1}")
  with_examples(() => {
    write_file("a{odd}.wav", wav_file([]))
    expect run_command("kit a{odd}.wav --chart c.svg").exit_code == 0
    expect read_file("c.svg") is some(svg) and svg.contains(">a\u{fffd}.wav</text>")
  })
}
