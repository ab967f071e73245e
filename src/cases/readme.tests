import server/scenarios { CommandResult }
import ../main { expect_run }

const readme: Str = embed "../../README.md"

fn first_block(opening: Str, closing: Str) -> Text {
  rest = readme.cut_text(opening).1 else panic("README.md has no such block")
  rest.cut_text(closing).0
}

test "README.md's scenario gives the report that it shows" with scenarios {
  input = first_block("<<'END'\n", "END\n")
  expect_run(input, CommandResult { stdout: first_block("```text\n", "```") })
}
