// The example in README.md.
import server/scenarios
import ./helpers { catch_up, send, with_server }

const readme: Str = embed "../../README.md"

// Whether the reply is what's shown, where "..." at the end of a line stands for anything.
fn is_as_shown(reply: Str, shown: Str) -> Bool {
  (start, after_gap) = shown.cut_text("...\n")
  rest = reply.strip_prefix(start) else return false
  later = after_gap else return rest.is_empty()
  for at in 0..rest.size {
    if rest[at] == '\n' and is_as_shown(rest[at + 1..], later) { return true }
  }

  false
}

test "the example in README.md runs as shown" with scenarios {
  with_server(() => {
    example = readme.split_text("```\n").list()[1].replace("k3x9q0m2ab", "...")
    steps = example.split_text("> ").list()[1..]
    expect steps.size == 7
    catch_up(["ann"])
    for step in steps {
      (line, shown) = step.cut('\n')
      expect is_as_shown(send("ann", "{line}\n"), shown else "")
    }
  })
}
