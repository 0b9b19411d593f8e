//! Runs the demo station.
use std::ffi::OsStr;
use std::net::Shutdown;
use std::os::{fd::OwnedFd, unix::ffi::OsStrExt, unix::net::UnixStream};
use std::process::{Command, Output};

fn station(args: &[&str]) -> Output {
    Command::new(env!("CARGO_BIN_EXE_station"))
        .args(args)
        .output()
        .unwrap()
}

#[test]
fn it_counts_down_and_ends_with_the_reading_that_cleared_the_cable() {
    let output = station(&["500"]);
    assert!(output.status.success());
    let text = String::from_utf8(output.stdout).unwrap();
    let lines: Vec<&str> = text.lines().collect();
    assert_eq!(lines[0], "DO NOT UNPLUG: next reading in 1.152 s");
    assert_eq!(lines[1], "DO NOT UNPLUG: next reading in 1.000 s");

    let (last, earlier) = lines.split_last().unwrap();
    assert!(earlier.iter().all(|line| line.starts_with("DO NOT UNPLUG")));
    let reading = last.strip_prefix("SAFE: the probe reads ").unwrap();
    assert!(reading.trim_end_matches(" V").parse::<f64>().unwrap() < 50.0);
}

#[test]
fn a_display_that_cant_be_written_to_clears_nothing() {
    let (display, other_end) = UnixStream::pair().unwrap();
    other_end.shutdown(Shutdown::Both).unwrap();
    let output = Command::new(env!("CARGO_BIN_EXE_station"))
        .arg("10")
        .stdout(OwnedFd::from(display))
        .output()
        .unwrap();
    assert_eq!(output.status.code(), Some(1));
    assert!(output.stderr.starts_with(b"DO NOT UNPLUG"));
}

#[test]
fn an_impossible_voltage_clears_nothing() {
    let output = station(&["-500"]);
    assert_eq!(output.status.code(), Some(1));
    assert!(output.stdout.is_empty());
    assert!(output.stderr.starts_with(b"DO NOT UNPLUG"));
}

#[test]
fn anything_but_one_number_after_an_optional_flag_gets_the_usage() {
    let cases: [&[&[u8]]; 9] = [
        &[],
        &[b""],
        &[b"5kV"],
        &[b"5", b"000"],
        &[b"5\xff"],
        &[b"--confirmed"],
        &[b"--confirm", b"5"],
        &[b"--confirmed", b"5", b"000"],
        &[b"--open-resistor", b"5kV"],
    ];
    for args in cases {
        let output = Command::new(env!("CARGO_BIN_EXE_station"))
            .args(args.iter().copied().map(OsStr::from_bytes))
            .output()
            .unwrap();
        assert_eq!(output.status.code(), Some(2), "{args:?}");
        assert!(output.stdout.is_empty());
        assert_eq!(
            output.stderr,
            b"usage: station [--confirmed | --open-resistor] VOLTS\n"
        );
    }
}

#[test]
fn the_confirmed_wait_shows_two_low_readings_before_the_verdict() {
    let output = station(&["--confirmed", "500"]);
    assert!(output.status.success());
    let text = String::from_utf8(output.stdout).unwrap();
    let lines: Vec<&str> = text.lines().collect();
    let [.., first, gap, second, last_gap, verdict] = lines[..] else {
        panic!("{text}")
    };
    assert!(first.ends_with(" V, 1 of 3") && second.ends_with(" V, 2 of 3"));
    assert_eq!(
        [gap, last_gap],
        ["DO NOT UNPLUG: next reading in 0.500 s"; 2]
    );

    let earlier = &lines[..lines.len() - 1];
    assert!(earlier.iter().all(|line| line.starts_with("DO NOT UNPLUG")));
    let reading = verdict.strip_prefix("SAFE: the probe reads ").unwrap();
    assert!(output
        .stderr
        .starts_with(format!("record: {reading}, ").as_bytes()));
}

#[test]
fn an_open_bleed_resistor_ends_with_a_warning_to_ground_the_cable() {
    let output = station(&["--open-resistor", "500"]);
    assert_eq!(output.status.code(), Some(1));
    let one_wait = "DO NOT UNPLUG: next reading in 1.152 s\n\
        DO NOT UNPLUG: next reading in 1.000 s\n\
        DO NOT UNPLUG: still at 500 V\n";
    assert_eq!(
        String::from_utf8(output.stdout).unwrap(),
        one_wait.repeat(3)
            + "DO NOT UNPLUG: not cleared: the cable can't be cleared in time: \
            it must be treated as charged, and must be grounded\n"
    );
    assert_eq!(
        String::from_utf8(output.stderr).unwrap(),
        "record: 500 V, 3 readings, 3456 ms slept\n\
        DO NOT UNPLUG: the cable can't be cleared in time: \
        it must be treated as charged, and must be grounded\n"
    );
}

#[test]
fn a_cable_thats_stuck_above_the_probes_range_ends_with_a_warning_to_ground_it() {
    let output = station(&["--open-resistor", "1001"]);
    assert_eq!(output.status.code(), Some(1));
    assert_eq!(
        String::from_utf8(output.stdout).unwrap().lines().last(),
        Some(
            "DO NOT UNPLUG: not cleared: the probe's reading was negative, not finite or above \
            its range; the cable must be treated as charged, and must be grounded"
        )
    );
    assert_eq!(
        String::from_utf8(output.stderr).unwrap(),
        "DO NOT UNPLUG: the probe's reading was negative, not finite or above its range; \
        the cable must be treated as charged, and must be grounded\n"
    );
}
