// Her names, from their folders to the report and the chart.
import server/scenarios { read_file, run_command, write_file }
import ../drum { Hit, isolated }
import ../main { wav_file, with_examples }

with scenarios

// Each odd name comes with how it's written in XML.
const odd_names: List<(Text, Text)> = [
  ("GIN", "GIN"),
  (" Pax  ŋ ", " Pax  ŋ "),
  ("Ta\u{300}n", "Ta\u{300}n"),
  ("\u{200f}پَخ", "\u{200f}پَخ"),
  ("<a> & \"b\"", "&lt;a&gt; &amp; &quot;b&quot;"),
  (`{"x\n &amp;`, `{&quot;x\n &amp;amp;`),
  ("gin ×2, 🥁\u{a0}", "gin ×2, 🥁\u{a0}"),
]

test "her names come back exactly as written" {
  (name, in_xml) = each(odd_names)
  with_examples(() => {
    write_file("kit/{name}/a.wav", wav_file(isolated(:slap, 3)))
    write_file("phrase.wav", wav_file(isolated(:slap, 1)))
    expect run_command("kit phrase.wav").stdout.ends_with("0.100       100  {name}\n")

    write_file("marks.txt", "0\n1\n")
    printed = run_command("kit phrase.wav --marks marks.txt --chart c.svg").stdout
    expect printed.contains("3      3  {name}\n") and printed.ends_with("1/1  {name} ×1\n")
    expect read_file("c.svg") is some(svg)
      and svg.count(">{in_xml}</text>") == 2
      and svg.contains("<title>{in_xml} at 0.100 s</title>")
  })
}

test "a refusal gives her name exactly as written" {
  (name, _) = each(odd_names)
  with_examples(() => {
    write_file("kit/{name}/a.wav", wav_file([100ms, 300ms].map(time => Hit { time, touch: :slap })))
    refused = run_command("kit")
    expect refused.stdout.contains("Set aside {name}/a.wav at 0.100 s")
    expect refused.stderr == "sabar: too few clean examples of {name}: each type needs 3\n"
  })
}

test "a name that a terminal would act on, or SVG can't hold, is refused" {
  name = each("a\u{1b}b", "a\nb", "a\u{202e}b", "a\u{ffff}")
  with_examples(() => {
    write_file("kit/{name}/a.wav", "")
    refused = run_command("kit")
    expect refused.exit_code == 2 and refused.stderr.contains("can't be shown as written")
  })
}
