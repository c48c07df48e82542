//! Checks that README.md's examples run as it shows them.

use std::process::Command;

const README: &str = include_str!("../../../README.md");

fn output_of(program: &str) -> String {
    let output = Command::new(program).output().unwrap();
    assert!(output.status.success());
    String::from_utf8(output.stdout).unwrap()
}

#[test]
fn the_program_is_one_that_builds_and_it_prints_what_is_shown() {
    assert!(README.contains(concat!("```rust\n", include_str!("../src/bin/one_ramp.rs"), "```")));
    let output = output_of(env!("CARGO_BIN_EXE_one_ramp"));
    assert_eq!(
        output,
        "LostMinutes { dust: 3.3, slippery_ground: 23.6, following_cart: 13.2, queueing: 11.8 }\n"
    );
    assert!(README.contains(&output));
}

#[test]
fn the_planner_prints_the_tables_that_are_shown() {
    let output = output_of(env!("CARGO_BIN_EXE_planner"));
    let (tables, _charts) = output.split_once("With no carts").unwrap();
    for line in tables.lines() {
        assert!(README.contains(line), "README.md doesn't show: {line}");
    }
}
