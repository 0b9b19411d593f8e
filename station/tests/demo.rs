//! Runs the demo station.
use std::ffi::OsStr;
use std::net::Shutdown;
use std::os::{fd::OwnedFd, unix::ffi::OsStrExt, unix::net::UnixStream};
use std::process::{Command, Output};

fn station(volts: &str) -> Output {
    Command::new(env!("CARGO_BIN_EXE_station"))
        .arg(volts)
        .output()
        .unwrap()
}

#[test]
fn it_counts_down_and_ends_with_the_reading_that_cleared_the_cable() {
    let output = station("500");
    assert!(output.status.success());
    let text = String::from_utf8(output.stdout).unwrap();
    let lines: Vec<&str> = text.lines().collect();
    assert_eq!(lines[0], "DO NOT UNPLUG: next reading in 1.152 s");
    assert_eq!(lines[1], "DO NOT UNPLUG: next reading in 1.000 s");

    let (last, earlier) = lines.split_last().unwrap();
    assert!(earlier.iter().all(|line| line.starts_with("DO NOT UNPLUG")));
    let reading = last.strip_prefix("SAFE: the probe reads ").unwrap();
    assert!(reading.trim_end_matches(" V").parse::<f64>().unwrap() < 50.0);
}

#[test]
fn a_display_that_cant_be_written_to_clears_nothing() {
    let (display, other_end) = UnixStream::pair().unwrap();
    other_end.shutdown(Shutdown::Both).unwrap();
    let output = Command::new(env!("CARGO_BIN_EXE_station"))
        .arg("10")
        .stdout(OwnedFd::from(display))
        .output()
        .unwrap();
    assert_eq!(output.status.code(), Some(1));
    assert!(output.stderr.starts_with(b"DO NOT UNPLUG"));
}

#[test]
fn an_impossible_voltage_clears_nothing() {
    let output = station("-500");
    assert_eq!(output.status.code(), Some(1));
    assert!(output.stdout.is_empty());
    assert!(output.stderr.starts_with(b"DO NOT UNPLUG"));
}

#[test]
fn anything_but_one_number_gets_the_usage() {
    let cases: [&[&[u8]]; 5] = [&[], &[b""], &[b"5kV"], &[b"5", b"000"], &[b"5\xff"]];
    for args in cases {
        let output = Command::new(env!("CARGO_BIN_EXE_station"))
            .args(args.iter().copied().map(OsStr::from_bytes))
            .output()
            .unwrap();
        assert_eq!(output.status.code(), Some(2), "{args:?}");
        assert!(output.stdout.is_empty());
        assert_eq!(output.stderr, b"usage: station VOLTS\n");
    }
}
