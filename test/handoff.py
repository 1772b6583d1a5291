#!/usr/bin/env python3
"""The guide and a person share a real bash."""
import json
import subprocess

from harness import CTRL_C, CTRL_G, Terminal, case, command, fresh_folder, text_of, write_book
from steps import touch

ASK = 'read -rs -p "Pass""word:" word'


@case
def the_person_interrupts_a_step_and_does_it_another_way():
    write_book(Slow=["run: sh -c 'echo $((6 * 7)); exec sleep 50'", "check: test -e quick"], Touch=touch("made"))
    with Terminal() as t:
        t.expect("42")
        t.type(CTRL_C)
        t.expect("You have the keyboard")
        t.expect("runbook:")
        t.enter("touch quick")
        assert text_of("made") is None
        t.type("touch half-typed " + CTRL_G)
        assert t.exit_code() == 0
    assert (text_of("made"), text_of("half-typed")) == ("", None)

    subprocess.run(["patch", "book.md"], input=command("edits", "book.md").stdout, text=True, check=True)
    assert "# run: touch quick\ncheck:" in text_of("book.md")
    assert "already finished" in command("run", "book.md").stdout


@case
def the_guide_types_nothing_into_the_persons_programs():
    for program, leave, heard in [("cat > heard", "\x04", ""), ("bash --norc -i", "exit\r", None)]:
        fresh_folder()
        write_book(Look=[], Touch=touch("made"))
        with Terminal() as t:
            t.handover()
            t.enter("guide done")
            t.type(f"echo $((6 * 7)); {program}\r")
            t.expect("42\r\n")
            t.type(CTRL_G)
            t.expect("at this shell's next prompt")
            assert text_of("made") is None
            t.type(leave)
            t.expect("runbook:")
            t.finish()
        assert text_of("heard") == heard


@case
def a_hand_back_waits_for_all_that_was_typed_ahead():
    write_book(Look=[], Last=["run: echo guide >> log", "check: grep -q guide log"])
    with Terminal() as t:
        t.handover()
        t.finish("guide done", "sleep 0.2; echo one >> log", "sleep 0.2; echo two >> log")
    assert text_of("log") == "one\ntwo\nguide\n"


@case
def leaving_a_history_search_with_ctrl_g_is_not_a_hand_back():
    write_book(Look=[], Touch=touch("made"))
    with Terminal() as t:
        t.handover()
        t.enter("guide done")
        t.type("\x12")
        t.expect("reverse-i-search")
        t.type(CTRL_G)
        t.expect("runbook:")
        t.type(CTRL_G)
        t.expect("You still have the keyboard")
        assert text_of("made") is None
        t.finish()


@case
def a_password_is_neither_recorded_nor_a_reason_to_start_over():
    write_book(Log_in=[f"run: {ASK}", 'run: echo "$word" >> log', "check: test -e log", "unrepeatable"], Look=[])
    with Terminal() as t:
        t.expect("Password:")
        t.hand_back("hunter2")
        t.handover()
        t.finish(" echo hunter2", "guide done")
    assert text_of("log") == "hunter2\n" and "hunter2" not in text_of("book.md.run/progress.json")


@case
def a_check_that_the_person_interrupts_does_not_count():
    write_book(Wait=["check: sh -c 'trap \"exit 0\" INT; echo $((6 * 7)); while :; do sleep 0.1; done'"])
    with Terminal() as t:
        t.expect("42\r\n")
        t.type(CTRL_C)
        t.expect("runbook:")
        t.leave()
    assert command("status", "book.md").stdout == "1. Wait: to do\n"


@case
def an_incomplete_command_goes_to_the_person():
    write_book(Quote=["run: echo 'open", *touch("made")])
    with Terminal() as t:
        t.expect("That command is incomplete")
        t.finish("closed' > log")
    assert text_of("log") == "open\nclosed\n"


@case
def the_terminals_own_reply_does_not_take_the_keyboard():
    write_book(Ask=["run: read -rs -d R -p $'\\e[6n' position", *touch("made")])
    with Terminal() as t:
        t.expect("\x1b[6n")
        t.type("\x1b[3;1R")
        assert t.exit_code() == 0


@case
def shift_f3_takes_the_keyboard_though_it_looks_like_a_reply():
    write_book(Wait=['run: read -rs -d R -p "Wait""ing" key', *touch("made")])
    with Terminal() as t:
        t.expect("Waiting")
        t.type("\x1b[1;2R")
        t.expect("You have the keyboard")
        t.expect("runbook:")
        t.leave()
    assert text_of("made") is None


@case
def a_reply_that_nobody_read_does_not_leave_the_guide_stuck():
    ask = "stty -icanon; printf '\\e[6n'; until read -t 0; do sleep 0.05; done; stty icanon"
    write_book(Ask=[f"run: {ask}", *touch("made")])
    with Terminal() as t:
        t.expect("\x1b[6n")
        t.type("\x1b[3;1R")
        t.expect("left some input unread")
        t.expect("runbook:")
        t.finish("\x15")


@case
def the_person_is_told_how_to_hand_back_at_a_prompt_that_began_with_unread_keys():
    write_book(Look=[], Touch=touch("made"))
    with Terminal() as t:
        t.handover()
        t.enter("guide done")
        t.type("stty -icanon; echo $((6 * 7)); until read -t 0; do sleep 0.05; done; stty icanon\r")
        t.expect("42\r\n")
        t.type("q")
        t.expect("runbook:")
        t.expect("q")
        t.type(CTRL_G)
        t.expect("press Ctrl-C and then Ctrl-G")
        t.type(CTRL_C)
        t.expect("runbook:")
        t.finish()


@case
def the_guide_survives_changes_to_the_shell():
    changes = ["set -eux", "set -o vi", "PS1='$ ' PS0= PS2=", "PROMPT_COMMAND=:", "exec > log", "set +o history", "IFS=0; set -a"]
    for change in changes:
        fresh_folder()
        write_book(Look=[], Touch=["run: echo 'é\t'\"!x\" > made", "check: test -e made || exit 1 # note"])
        with Terminal() as t:
            t.handover()
            t.hand_back(change, "guide done")
            assert t.exit_code() == 0, change
        assert text_of("made") == "é\t!x\n", change


@case
def a_long_runbook_with_a_long_line():
    steps = {f"Step{n}": touch(n) for n in range(200)}
    write_book(**steps, Long=[f"run: echo {'x' * 100_000} > long", "check: test -e long"])
    with Terminal() as t:
        assert t.exit_code() == 0
    assert text_of("long") == "x" * 100_000 + "\n"
    assert len(json.loads(text_of("book.md.run/progress.json"))["standings"]) == 201
