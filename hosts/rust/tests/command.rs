//! Runs the small caller.

use std::io::Write;
use std::process::{Command, Output, Stdio};

fn run(args: &[&str], input: &[u8]) -> Output {
    let mut child = Command::new(env!("CARGO_BIN_EXE_outline"))
        .args(args)
        .stdin(Stdio::piped())
        .stdout(Stdio::piped())
        .stderr(Stdio::piped())
        .spawn()
        .unwrap();
    child.stdin.take().unwrap().write_all(input).unwrap();
    child.wait_with_output().unwrap()
}

#[test]
fn prints_the_outline_with_its_warnings_and_doubts() {
    let output = run(&["0"], b"Lease\n1. Rent\n(h) Tax.\n(i) Fees.\n");
    let expected = [
        "   1  preamble",
        "   2  1",
        "   3    1(h)",
        "        warning: line 3: (h) starts a list, so an earlier number is missing",
        "   4    1(i) (uncertain)",
    ];
    assert!(output.status.success());
    assert_eq!(String::from_utf8(output.stdout).unwrap().lines().collect::<Vec<_>>(), expected);
}

#[test]
fn prints_each_definition_unless_told_not_to() {
    let text = b"1. Terms\nTax means:\n(a) rates.\nTax means VAT.\n";
    let expected = [
        "   1  1",
        "   2    1, Tax",
        "   3      1, Tax(a)",
        "   4    1, Tax",
        "        warning: line 4: Tax was already defined on line 2",
    ];
    let printed = String::from_utf8(run(&[], text).stdout).unwrap();
    assert_eq!(printed.lines().collect::<Vec<_>>(), expected);
    assert_eq!(run(&["--no-definitions"], text).stdout, b"   1  1\n   3    1(a)\n");
}

#[test]
fn refuses_a_bad_lookahead_and_text_that_is_not_utf8() {
    assert_eq!(run(&["many"], b"").status.code(), Some(1));
    assert_eq!(run(&[], b"1. Rent \xff\n").status.code(), Some(1));
}

#[test]
fn outlines_the_example_lease() {
    let output = run(&[], include_bytes!("../../../examples/lease.txt"));
    let printed = String::from_utf8(output.stdout).unwrap();
    let lines: Vec<&str> = printed.lines().collect();
    assert_eq!(lines[3..6], ["   8  1", "   9    1.1", "  12    1.2"]);
    assert_eq!(
        lines[13..],
        [
            "  20      1.2(h)",
            "  21        1.2(h)(i)",
            "  22        1.2(h)(ii)",
            "  23      1.2(i)",
            "  25  3",
            "      warning: line 25: 3. skips a number after 1.",
            "  26    3.1",
        ]
    );
}
