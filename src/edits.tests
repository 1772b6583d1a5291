import ./parser
import ./runbook { Step }

const source = "## A\n```step\nrun: start\ncheck: alive\n```\n\n## B\nLook."

test "departures become a patch" {
  var progress = Progress.new()
  expect patch("b.md", source, parser.parse(source), progress).is_empty()

  progress.note("A", :command_failed("start", 3))
  progress.note("A", :ran("rm lock", 0))
  progress.note("A", :ran("rm lock", 0))
  progress.override("B", "fine")
  expect annotate(source, parser.parse(source), progress) == """
    ## A
    ```step
    run: start
    # This failed with status 3: start
    # run: rm lock
    check: alive
    ```

    ## B
    Look.
    ```step
    # You overrode this step, so it may need a better check: fine
    ```
    """
}

fn behavior(text: Str) -> List<Step> {
  parser.parse(text).steps
    .map(step => Step { ..step, comments: [], has_block: false, insertion_line: 0 })
}

test "suggestions never change what a runbook does, and aren't made twice" (
  departures: List<Departure>,
  has_crlf: Bool,
  is_in_list: Bool,
) {
  listed = "## A\n1. ```step\n   ## Go.\n   run: start\n   ```\n## B\n- ```sh\n  ls\n  ```"
  original =
    (if is_in_list { listed } else { source }).replace("\n", if has_crlf { "\r\n" } else { "\n" })
  var progress = Progress.new()
  for title in ["A", "B"] {
    progress.note(title, :ran("cat <<E\n```\n## C\rrun: x\n\nE", 0))
    for departure in departures { progress.note(title, departure) }
  }

  edited = annotate(original, parser.parse(original), progress)
  expect behavior(edited) == behavior(original)
  expect annotate(edited, parser.parse(edited), progress) == edited
}
