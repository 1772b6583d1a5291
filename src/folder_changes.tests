// Each line is a place for a command, which goes at the @.
const in_this_shell = """
  @
  mkdir -p a&&@||exit
  sleep 1 & @ | cat
  if ! @; then :; fi
  if (true) then @; fi
  if [[ -d a ]] then :; else\t@; fi
  for a in b; do @; done
  case a in a) @;; esac
  case a in (a) @;; esac
  \{ @; }
  f()\{ @; }; f
  A=1 B="c d" C+=$(e f) @
  2>&1 >log < in &>>log @
  time -p builtin @
  eval @
  \\@
  """

const elsewhere = """
  echo @
  command -v @
  sudo @
  ./@
  é@
  A=@
  >@
  ls >| @
  ls &>@
  echo then @
  echo $(ls) <(ls) @
  (true; @)
  (true && (ls); @)
  A=$(true; @)
  A=`true; @`
  sh -c 'true; @'
  sh -c "true \\"; @"
  echo "$(echo "; @")"
  echo $'\\'; @'
  echo $\{A:-; @}
  echo \\; @
  true # ; @
  """

// None of these hides what comes after it.
const distractions = """
  :
  echo "it's" '"' '\\' \\' \\\\
  echo "(" ')' \\( $\{A:-(}
  echo a#b $# $\{#A} '#' \\#
  echo "$(echo ")")" $((1 + (2))) `echo "a"` $'\\'' \\$'\\'
  """

test "a line changes folder just if it has such a command in this shell" {
  (shapes, should_change) = each((in_this_shell, true), (elsewhere, false))
  for command in ["cd", "cd app", `pushd "a b"`, "popd>/dev/null"] {
    for start in [""] + distractions.lines().map(line => "{line}; ") {
      lines = shapes.lines().map(shape => start + shape.replace("@", command))
      expect lines.filter(line => changes_folder(line) != should_change) == []
    }
  }
}

expect not changes_folder(each("", "cdk deploy", "cd-tool", "cd=1", "cd'k'"))

test "nothing in single quotes changes folder, or hides what does" (text: Text) {
  _ = changes_folder(text)
  quoted = "echo '{text.replace("'", "")}'"
  expect not changes_folder(quoted) and changes_folder("{quoted}; cd")
}

test "a line goes back blindly just if it goes further than the guide knows the way" {
  one_known = WayBack { previous: "/a", stack: ["/a", unknown] }
  for line in ["cd -", "cd ->log; rm a", "ls; cd -P -", "pushd -", "popd", "pushd a; popd; popd"] {
    expect goes_back_blindly(line, places.lost) and not goes_back_blindly(line, one_known)
  }

  for line in ["cd a && make && cd -", "pushd a; make; popd", "cat -", "echo popd"] {
    expect not goes_back_blindly(line, places.lost)
  }

  expect goes_back_blindly("popd; popd", one_known) and goes_back_blindly("cd -", WayBack {})
  expect not goes_back_blindly(each(". enter.sh; cd -", "popd || true"), WayBack {})
}
