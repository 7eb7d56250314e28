// Checks that the screens in README.md are the ones that its examples draw.
import ./browser { Browser }
import ./fixtures { sample, sample_earlier }
import ./screens { frame_after, lines_of }

const readme: Str = embed "../README.md"

fn is_in_readme(lines: [Text]) -> Bool {
  readme.contains(lines.map(line => "    {line}".trim_end() + "\n").join(""))
}

test "the examples run as shown" {
  expect is_in_readme(lines_of(frame_after("ig", Browser.new(sample()))))
  expect is_in_readme(lines_of(frame_after("ci", Browser.new(sample(), sample(sample_earlier)))))
  expect is_in_readme(lines_of(frame_after("", Browser.new(sample(percent: 10))))[..3])
}
