// README.md's walk through a contract has to run as it's shown.
import server/scenarios { CommandResult, run_command }
import ./main { copier, with_tool }

const readme: Str = embed "../README.md"
const notice_sent: Str = embed "../examples/copier-notice-sent.json"

test "README.md shows the example contract as it is" { expect readme.contains(copier) }

test "each command in README.md prints what's shown below it" with scenarios {
  examples = readme.split_text("\n    tmp/lastday ")[1..]
  expect examples.size == 4
  with_tool(() => {
    scenarios.write_file("examples/copier.json", copier)
    scenarios.write_file("examples/copier-notice-sent.json", notice_sent)
    for example in examples {
      pieces = example.split_text("```\n")
      expect run_command(pieces[0].trim()) == CommandResult { stdout: pieces[1] }
    }
  })
}
