//! Calls the built library as a station would, on the real clock.
use std::cell::RefCell;
use std::future::{pending, poll_fn, Future};
use std::panic::{catch_unwind, AssertUnwindSafe};
use std::pin::pin;
use std::task::Poll;
use std::thread;
use std::time::{Duration, Instant};
use stet_discharge::stet::{block_on, BoxError, Error, ErrorKind};
use stet_discharge::{
    wait_ms, wait_until_confirmed, wait_until_safe, Confirmation, Fault, Panel, Probe, ProbeRead,
    Record, Setup,
};
use Message::{Countdown, NotCleared, Safe, StillCharged, Unconfirmed};

// ---- Setups and helpers that several groups share ----

// RC is 10 ms, so 5000 V needs 47 ms, and 500 V needs 24 ms.
const SETUP: Setup = Setup {
    capacitance_farads: 1e-8,
    bleed_ohms: 1e6,
    safe_volts: 50.0,
    probe_max_volts: 1000.0,
    calibration_factor: 1.0,
};

fn calibrated(calibration_factor: f64) -> Setup {
    Setup {
        calibration_factor,
        ..SETUP
    }
}

// This voltage needs 1014 ms, so its countdown has a tick in the middle.
const OVER_A_SECOND_VOLTS: f64 = 5e45;

// For tests that needn't take seconds.
const QUICK: Confirmation = Confirmation {
    count: 3,
    gap_ms: 5,
    limit_ms: 100,
};

// RC is 1 s, so 500 V needs 2303 ms.
const BENCH: Setup = Setup {
    capacitance_farads: 1e-6,
    ..SETUP
};

const THREE_LOWS: Confirmation = Confirmation {
    count: 3,
    gap_ms: 500,
    limit_ms: 10_000,
};

fn record(volts: f64, readings: u64, slept_ms: i64) -> Record {
    Record {
        volts,
        readings,
        slept_ms,
    }
}

/// Gives its answers in turn, and then never answers again.
struct ScriptedProbe {
    answers: Vec<ProbeRead>,
    read_at: RefCell<Vec<Instant>>,
}

impl ScriptedProbe {
    fn new(answers: impl IntoIterator<Item = ProbeRead>) -> Self {
        Self {
            answers: answers.into_iter().collect(),
            read_at: RefCell::default(),
        }
    }

    fn reading(volts: &[f64]) -> Self {
        Self::new(volts.iter().copied().map(ProbeRead::Volts))
    }

    fn reads(&self) -> usize {
        self.read_at.borrow().len()
    }
}

impl Probe for ScriptedProbe {
    async fn read(&self, _max_volts: f64) -> Result<ProbeRead, BoxError> {
        let answer = self.answers.get(self.reads());
        self.read_at.borrow_mut().push(Instant::now());
        match answer {
            Some(answer) => Ok(answer.clone()),
            None => pending().await,
        }
    }
}

#[derive(Clone, Debug, PartialEq)]
enum Message {
    Countdown(i64),
    StillCharged(f64),
    Unconfirmed(f64, i64, i64),
    Safe(f64),
    NotCleared(String),
}

fn not_cleared(fault: &Fault) -> Message {
    NotCleared(fault.to_string())
}

/// What's wrong with a display.
enum Flaw {
    /// It takes this long to show anything.
    Delay(Duration),
    /// It gives the error "no display" for just the message at this index.
    ErrorAt(usize),
    /// It panics with "no display".
    Panic,
}

/// Notes each message that it's given, in order, even one that it then fails on.
#[derive(Default)]
struct RecordingPanel {
    given: Vec<Message>,
    flaw: Option<Flaw>,
}

impl RecordingPanel {
    fn with(flaw: Flaw) -> Self {
        Self {
            given: Vec::new(),
            flaw: Some(flaw),
        }
    }

    fn show(&mut self, message: Message) -> Result<(), BoxError> {
        let index = self.given.len();
        self.given.push(message);
        match self.flaw {
            Some(Flaw::Delay(time)) => thread::sleep(time),
            Some(Flaw::ErrorAt(at)) if at == index => return Err("no display".into()),
            Some(Flaw::Panic) => panic!("no display"),
            Some(Flaw::ErrorAt(_)) | None => {}
        }
        Ok(())
    }

    fn without_countdowns(&self) -> Vec<Message> {
        let mut messages = self.given.clone();
        messages.retain(|message| !matches!(message, Countdown(_)));
        messages
    }
}

impl Panel for RecordingPanel {
    fn show_countdown(&mut self, ms_left: i64) -> Result<(), BoxError> {
        self.show(Countdown(ms_left))
    }

    fn show_still_charged(&mut self, volts: f64) -> Result<(), BoxError> {
        self.show(StillCharged(volts))
    }

    fn show_unconfirmed(&mut self, volts: f64, place: i64, count: i64) -> Result<(), BoxError> {
        self.show(Unconfirmed(volts, place, count))
    }

    fn show_safe(&mut self, volts: f64) -> Result<(), BoxError> {
        self.show(Safe(volts))
    }

    fn show_not_cleared(&mut self, reason: String) -> Result<(), BoxError> {
        self.show(NotCleared(reason))
    }
}

type Outcome<T> = Result<T, Error<Fault>>;

fn run_until_safe(
    setup: &Setup,
    last_volts: f64,
    probe: &impl Probe,
) -> (Outcome<f64>, RecordingPanel) {
    let mut panel = RecordingPanel::default();
    let outcome = block_on(wait_until_safe(setup, last_volts, &mut panel, probe));
    (outcome, panel)
}

fn run_until_confirmed(
    setup: &Setup,
    last_volts: f64,
    confirmation: &Confirmation,
    probe: &impl Probe,
) -> (Outcome<Record>, RecordingPanel) {
    let mut panel = RecordingPanel::default();
    let call = wait_until_confirmed(setup, last_volts, confirmation, &mut panel, probe);
    (block_on(call), panel)
}

#[derive(Clone, Copy)]
enum Wait {
    UntilSafe,
    UntilConfirmed,
}

const BOTH_WAITS: [Wait; 2] = [Wait::UntilSafe, Wait::UntilConfirmed];

impl Wait {
    /// Runs a call that has to fail, and returns its error. The confirmed wait uses `QUICK`.
    fn error(
        self,
        setup: &Setup,
        last_volts: f64,
        panel: &mut RecordingPanel,
        probe: &impl Probe,
    ) -> Error<Fault> {
        match self {
            Wait::UntilSafe => {
                block_on(wait_until_safe(setup, last_volts, panel, probe)).unwrap_err()
            }
            Wait::UntilConfirmed => {
                let call = wait_until_confirmed(setup, last_volts, &QUICK, panel, probe);
                block_on(call).unwrap_err()
            }
        }
    }
}

/// Polls a call until `is_time` says to drop it. The call mustn't end before then.
fn drop_when(call: impl Future, is_time: impl Fn() -> bool) {
    let mut call = pin!(call);
    block_on(poll_fn(|context| {
        assert!(call.as_mut().poll(context).is_pending());
        if is_time() {
            Poll::Ready(())
        } else {
            Poll::Pending
        }
    }));
}

// ---- No wait is shortened on the real clock ----

#[test]
fn each_reading_comes_after_its_whole_wait() {
    let probe = ScriptedProbe::reading(&[500.0, 49.0]);
    let start = Instant::now();
    let (outcome, panel) = run_until_safe(&SETUP, 5000.0, &probe);

    assert_eq!(outcome.unwrap(), 49.0);
    assert_eq!(
        panel.given,
        [
            Countdown(47),
            Countdown(0),
            StillCharged(500.0),
            Countdown(24),
            Countdown(0),
            Safe(49.0)
        ]
    );
    let read_at = probe.read_at.borrow();
    assert!(read_at[0] - start >= Duration::from_millis(47));
    assert!(read_at[1] - read_at[0] >= Duration::from_millis(24));
}

// A `select!` or a `join!` polls the call whenever anything else in it wakes.
#[test]
fn polling_the_call_early_doesnt_shorten_the_wait() {
    let probe = ScriptedProbe::reading(&[49.0]);
    let mut panel = RecordingPanel::default();
    let start = Instant::now();
    let outcome = block_on(async {
        let mut call = pin!(wait_until_safe(
            &SETUP,
            OVER_A_SECOND_VOLTS,
            &mut panel,
            &probe
        ));
        poll_fn(|context| {
            context.waker().wake_by_ref();
            call.as_mut().poll(context)
        })
        .await
    });

    assert_eq!(outcome.unwrap(), 49.0);
    assert_eq!(
        panel.given,
        [Countdown(1014), Countdown(1000), Countdown(0), Safe(49.0)]
    );
    assert!(probe.read_at.borrow()[0] - start >= Duration::from_millis(1014));
}

#[test]
fn a_healthy_cable_is_confirmed_at_exactly_the_limit_on_a_slow_display() {
    let confirmation = Confirmation {
        limit_ms: 3303,
        ..THREE_LOWS
    };
    let probe = ScriptedProbe::reading(&[40.0, 30.0, 20.0]);
    let mut panel = RecordingPanel::with(Flaw::Delay(Duration::from_millis(100)));
    let start = Instant::now();
    let call = wait_until_confirmed(&BENCH, 500.0, &confirmation, &mut panel, &probe);

    assert_eq!(block_on(call).unwrap(), record(20.0, 3, 3303));
    assert_eq!(
        panel.given,
        [
            Countdown(2303),
            Countdown(2000),
            Countdown(1000),
            Countdown(0),
            Unconfirmed(40.0, 1, 3),
            Countdown(500),
            Countdown(0),
            Unconfirmed(30.0, 2, 3),
            Countdown(500),
            Countdown(0),
            Safe(20.0),
        ]
    );
    let read_at = probe.read_at.borrow();
    assert!(read_at[0] - start >= Duration::from_millis(2303 + 400));
    assert!(read_at[1] - read_at[0] >= Duration::from_millis(500 + 300));
    assert!(read_at[2] - read_at[1] >= Duration::from_millis(500 + 300));
}

// ---- Impossible arguments are refused ----

fn is_refusal(error: Error<Fault>) -> bool {
    matches!(error, Error::Call(e) if e.kind == ErrorKind::InvalidArgument)
}

fn assert_all_three_calls_refuse(setup: &Setup, volts: f64) {
    let case = format!("{setup:?} {volts}");
    assert!(is_refusal(wait_ms(setup, volts).unwrap_err()), "{case}");
    for wait in BOTH_WAITS {
        let probe = ScriptedProbe::reading(&[1.0; 3]);
        let mut panel = RecordingPanel::default();
        let error = wait.error(setup, volts, &mut panel, &probe);
        assert!(is_refusal(error), "{case}");
        assert!(probe.reads() == 0 && panel.given.is_empty(), "{case}");
    }
}

#[test]
fn bad_arguments_are_refused_before_anything_runs() {
    let mut cases = vec![(
        Setup {
            safe_volts: 1000.1,
            ..SETUP
        },
        0.0,
    )];
    for bad in [-1.0, f64::NAN, f64::INFINITY] {
        cases.push((SETUP, bad));
    }
    for bad in [0.0, -1.0, f64::NAN, f64::INFINITY] {
        cases.push((
            Setup {
                capacitance_farads: bad,
                ..SETUP
            },
            0.0,
        ));
        cases.push((
            Setup {
                bleed_ohms: bad,
                ..SETUP
            },
            0.0,
        ));
        cases.push((
            Setup {
                safe_volts: bad,
                ..SETUP
            },
            0.0,
        ));
        cases.push((
            Setup {
                probe_max_volts: bad,
                ..SETUP
            },
            0.0,
        ));
    }
    let just_outside = [0.49999999999999994, 2.0000000000000004];
    for bad in [0.0, -1.0, 0.49, 2.01, 102.0, f64::INFINITY, f64::NAN] {
        cases.push((calibrated(bad), 500.0));
    }
    cases.extend(just_outside.map(|bad| (calibrated(bad), 500.0)));

    for (setup, volts) in cases {
        assert_all_three_calls_refuse(&setup, volts);
    }
}

#[test]
fn a_count_a_gap_or_a_limit_thats_too_small_is_refused_before_anything_runs() {
    let least = i64::MIN;
    for (count, gap_ms, limit_ms) in [
        (0, 500, 10_000),
        (3, 0, 10_000),
        (3, 500, -1),
        (least, 500, 10_000),
        (3, least, 10_000),
        (3, 500, least),
    ] {
        let confirmation = Confirmation {
            count,
            gap_ms,
            limit_ms,
        };
        let probe = ScriptedProbe::reading(&[1.0; 3]);
        let (outcome, panel) = run_until_confirmed(&BENCH, 500.0, &confirmation, &probe);
        assert!(is_refusal(outcome.unwrap_err()), "{confirmation:?}");
        assert!(probe.reads() == 0 && panel.given.is_empty());
    }
}

#[test]
fn a_probe_that_cant_read_up_to_the_safe_voltage_is_refused() {
    let setup = Setup {
        probe_max_volts: 60.0,
        ..calibrated(0.75)
    };
    assert_all_three_calls_refuse(&setup, 500.0);
}

#[test]
fn the_range_has_to_reach_the_safe_voltage_both_as_its_read_and_as_its_corrected() {
    for (probe_max_volts, factor, is_accepted) in [
        (100.0, 0.5, true),
        (99.99999999999999, 0.5, false),
        (50.0, 1.0, true),
        (50.0, 0.9999999999999999, false),
        (50.0, 2.0, true),
        (49.99999999999999, 2.0, false),
        // The exact product is just under 50, and rounds to it.
        (98.0392156862745, 0.51, true),
        // This one overflows.
        (f64::MAX, 2.0, true),
    ] {
        let setup = Setup {
            probe_max_volts,
            ..calibrated(factor)
        };
        let wanted = if is_accepted { Ok(24) } else { Err(true) };
        assert_eq!(
            wait_ms(&setup, 500.0).map_err(is_refusal),
            wanted,
            "{setup:?}"
        );
    }
}

// ---- A reading is valid just when it's within the probe's range ----

#[test]
fn an_impossible_reading_is_a_fault() {
    let just_over_range = f64::from_bits(SETUP.probe_max_volts.to_bits() + 1);
    let infinity = f64::INFINITY;
    for bad in [
        -1.0,
        -5e-324,
        f64::NAN,
        infinity,
        -infinity,
        just_over_range,
    ] {
        for (readings, before) in [
            (&[bad, 1.0][..], &[][..]),
            (&[60.0, bad, 1.0], &[StillCharged(60.0)]),
        ] {
            let probe = ScriptedProbe::reading(readings);
            let (outcome, panel) = run_until_safe(&SETUP, 0.0, &probe);
            assert_eq!(
                outcome.unwrap_err().failed(),
                Some(Fault::BadReading),
                "{bad}"
            );
            assert_eq!(probe.reads(), readings.len() - 1);
            assert_eq!(
                panel.without_countdowns(),
                [before, &[not_cleared(&Fault::BadReading)]].concat()
            );
        }
    }
}

#[test]
fn an_impossible_reading_partway_through_the_count_is_a_fault() {
    for bad in [-1.0, f64::NAN, f64::NEG_INFINITY, 1000.1] {
        let probe = ScriptedProbe::reading(&[40.0, 30.0, bad, 1.0]);
        let (outcome, panel) = run_until_confirmed(&SETUP, 500.0, &QUICK, &probe);
        assert_eq!(outcome.unwrap_err().failed(), Some(Fault::BadReading));
        assert_eq!(probe.reads(), 3);
        assert_eq!(
            panel.without_countdowns(),
            [
                Unconfirmed(40.0, 1, 3),
                Unconfirmed(30.0, 2, 3),
                not_cleared(&Fault::BadReading)
            ]
        );
    }
}

#[test]
fn a_reading_above_the_range_is_bad_even_if_it_would_correct_to_within_it() {
    let probe = ScriptedProbe::reading(&[1001.0, 1.0]);
    let (outcome, panel) = run_until_safe(&calibrated(0.75), 500.0, &probe);
    let error = outcome.unwrap_err();
    assert_eq!(
        error.to_string(),
        "the probe's reading was negative, not finite or above its range; \
        the cable must be treated as charged, and must be grounded"
    );
    assert_eq!(error.failed(), Some(Fault::BadReading));
    assert_eq!(
        panel.without_countdowns(),
        [not_cleared(&Fault::BadReading)]
    );

    let probe = ScriptedProbe::reading(&[1001.0, 1.0]);
    let (outcome, panel) = run_until_confirmed(&calibrated(0.75), 500.0, &QUICK, &probe);
    assert_eq!(outcome.unwrap_err().failed(), Some(Fault::BadReading));
    assert_eq!(
        panel.without_countdowns(),
        [not_cleared(&Fault::BadReading)]
    );
}

#[test]
fn a_probe_of_any_range_is_believed_up_to_that_range_and_no_further() {
    for range in [0.5, 600.0, 40_000.0, 1e6, 1e39, f64::MAX] {
        // RC is so small that each wait is 1 ms.
        let setup = Setup {
            capacitance_farads: 1e-15,
            safe_volts: range / 4.0,
            probe_max_volts: range,
            ..SETUP
        };
        let probe = ScriptedProbe::reading(&[range, range / 2.0, range / 8.0]);
        let (outcome, panel) = run_until_safe(&setup, 0.0, &probe);
        assert_eq!(outcome.unwrap(), range / 8.0);
        assert_eq!(
            panel.without_countdowns(),
            [
                StillCharged(range),
                StillCharged(range / 2.0),
                Safe(range / 8.0)
            ]
        );

        let just_over_range = f64::from_bits(range.to_bits() + 1);
        let probe = ScriptedProbe::reading(&[just_over_range, 0.0]);
        let (outcome, panel) = run_until_safe(&setup, 0.0, &probe);
        assert_eq!(outcome.unwrap_err().failed(), Some(Fault::BadReading));
        assert_eq!(
            panel.without_countdowns(),
            [not_cleared(&Fault::BadReading)]
        );
    }
}

#[test]
fn the_ends_of_the_range_are_valid_readings() {
    for zero in [0.0, -0.0] {
        let (outcome, panel) =
            run_until_safe(&SETUP, 0.0, &ScriptedProbe::reading(&[1000.0, zero]));
        assert_eq!(outcome.unwrap(), 0.0);
        assert_eq!(
            panel.without_countdowns(),
            [StillCharged(1000.0), Safe(0.0)]
        );
    }
}

#[test]
fn the_ends_of_the_range_are_valid_with_the_least_factor_and_the_greatest() {
    for (factor, top, low) in [(0.5, 500.0, 5.0), (2.0, 2000.0, 20.0)] {
        let probe = ScriptedProbe::reading(&[1000.0, 10.0]);
        let (outcome, panel) = run_until_safe(&calibrated(factor), 0.0, &probe);
        assert_eq!(outcome.unwrap(), low);
        assert_eq!(panel.without_countdowns(), [StillCharged(top), Safe(low)]);

        let (outcome, _) =
            run_until_safe(&calibrated(factor), 0.0, &ScriptedProbe::reading(&[0.0]));
        assert_eq!(outcome.unwrap(), 0.0);
    }
}

#[test]
fn a_probe_thats_stuck_at_a_top_that_corrects_to_just_the_safe_voltage_clears_nothing() {
    let setup = Setup {
        probe_max_volts: 100.0,
        ..calibrated(0.5)
    };
    let (outcome, panel) =
        run_until_confirmed(&setup, 0.0, &QUICK, &ScriptedProbe::reading(&[100.0; 99]));
    let fault = outcome.unwrap_err().failed().unwrap();
    assert_eq!(fault, Fault::OutOfTime(record(50.0, 19, 90)));
    assert_eq!(
        panel.without_countdowns(),
        [vec![StillCharged(50.0); 19], vec![not_cleared(&fault)]].concat()
    );

    // The single-reading wait sleeps between those readings, so the station can drop it.
    let probe = ScriptedProbe::reading(&[100.0; 999]);
    let mut panel = RecordingPanel::default();
    let call = wait_until_safe(&setup, 0.0, &mut panel, &probe);
    drop_when(call, || probe.reads() >= 3);
    assert!(probe.reads() < 999);
    let next_wait = [StillCharged(50.0), Countdown(1), Countdown(0)];
    assert_eq!(
        panel.given[..7],
        [&[Countdown(0)][..], &next_wait, &next_wait].concat()
    );
    assert_eq!(
        panel.without_countdowns(),
        vec![StillCharged(50.0); probe.reads()]
    );
}

// ---- The other faults ----

#[test]
fn a_probe_can_say_why_it_failed() {
    let probe = ScriptedProbe::new([ProbeRead::Failed("no contact".into())]);
    let (outcome, panel) = run_until_safe(&SETUP, 0.0, &probe);
    let fault = outcome.unwrap_err().failed().unwrap();
    assert_eq!(
        fault.to_string(),
        "the probe failed: no contact; the cable must be treated as charged, and must be grounded"
    );
    assert_eq!(panel.without_countdowns(), [not_cleared(&fault)]);
}

#[test]
fn a_reading_that_the_driver_gives_up_on_is_the_probes_fault() {
    let gave_up = Fault::ProbeFailed("it gave up on the reading".into());
    for (answer, fault) in [
        (ProbeRead::TimedOut, gave_up.clone()),
        (ProbeRead::Canceled, gave_up),
        (ProbeRead::Malformed, Fault::BadReading),
    ] {
        let probe = ScriptedProbe::new([answer, ProbeRead::Volts(1.0)]);
        let (outcome, panel) = run_until_safe(&SETUP, 0.0, &probe);
        assert_eq!(outcome.unwrap_err().failed(), Some(fault.clone()));
        assert_eq!(probe.reads(), 1);
        assert_eq!(panel.without_countdowns(), [not_cleared(&fault)]);
    }
}

#[test]
fn the_most_extreme_numbers_give_an_exact_wait_or_a_fault() {
    let wait = |capacitance_farads, bleed_ohms| {
        let setup = Setup {
            capacitance_farads,
            bleed_ohms,
            safe_volts: 5e-324,
            ..SETUP
        };
        wait_ms(&setup, f64::MAX).map_err(Error::failed)
    };
    assert_eq!(wait(5e-324, 5e-324), Ok(1));
    assert_eq!(wait(1.0, 1.0), Ok(1_454_223));
    assert_eq!(wait(f64::MAX, f64::MAX), Err(Some(Fault::WaitTooLong)));
}

#[test]
fn a_reading_that_corrects_to_infinity_is_a_fault_and_not_a_panic() {
    let setup = Setup {
        probe_max_volts: f64::MAX,
        ..calibrated(2.0)
    };
    let (outcome, panel) = run_until_safe(&setup, 0.0, &ScriptedProbe::reading(&[1e308]));
    assert_eq!(outcome.unwrap_err().failed(), Some(Fault::WaitTooLong));
    assert_eq!(
        panel.without_countdowns(),
        [
            StillCharged(f64::INFINITY),
            not_cleared(&Fault::WaitTooLong)
        ]
    );

    let (outcome, panel) =
        run_until_confirmed(&setup, 0.0, &QUICK, &ScriptedProbe::reading(&[1e308]));
    assert_eq!(outcome.unwrap_err().failed(), Some(Fault::WaitTooLong));
    assert_eq!(
        panel.without_countdowns(),
        [
            StillCharged(f64::INFINITY),
            not_cleared(&Fault::WaitTooLong)
        ]
    );
}

#[test]
fn giving_up_returns_the_record_and_says_to_ground_the_cable() {
    let probe = ScriptedProbe::reading(&[500.0; 9]);
    let (outcome, panel) = run_until_confirmed(&SETUP, 500.0, &QUICK, &probe);
    let error = outcome.unwrap_err();
    assert_eq!(
        error.to_string(),
        "the cable can't be cleared in time: it must be treated as charged, and must be grounded"
    );
    let fault = error.failed().unwrap();
    assert_eq!(fault, Fault::OutOfTime(record(500.0, 3, 72)));
    assert_eq!(
        panel.without_countdowns(),
        [vec![StillCharged(500.0); 3], vec![not_cleared(&fault)]].concat()
    );
}

#[test]
fn the_largest_settings_give_up_at_once() {
    for huge in [1 << 62, i64::MAX] {
        let confirmation = Confirmation {
            count: huge,
            gap_ms: huge,
            limit_ms: i64::MAX,
        };
        let probe = ScriptedProbe::reading(&[1.0]);
        let (outcome, panel) = run_until_confirmed(&BENCH, 500.0, &confirmation, &probe);
        let fault = outcome.unwrap_err().failed().unwrap();
        assert_eq!(fault, Fault::OutOfTime(record(500.0, 0, 0)));
        assert_eq!(probe.reads(), 0);
        assert_eq!(panel.given, [not_cleared(&fault)]);
    }
}

// ---- An error in the station's own code ends the call ----

fn cause_of_abort(error: Error<Fault>) -> String {
    let Error::Call(error) = error else {
        panic!("{error:?}")
    };
    assert_eq!(error.kind, ErrorKind::Aborted);
    error.cause.unwrap().to_string()
}

struct Unplugged;

impl Probe for Unplugged {
    async fn read(&self, _max_volts: f64) -> Result<ProbeRead, BoxError> {
        Err("unplugged".into())
    }
}

#[test]
fn an_error_in_the_probes_driver_ends_the_call() {
    let (outcome, panel) = run_until_safe(&SETUP, 0.0, &Unplugged);
    assert_eq!(cause_of_abort(outcome.unwrap_err()), "unplugged");
    assert_eq!(panel.given, [Countdown(0)]);
}

#[test]
fn nothing_is_shown_after_an_error_in_the_probes_driver() {
    for wait in BOTH_WAITS {
        let mut panel = RecordingPanel::default();
        let error = wait.error(&SETUP, 500.0, &mut panel, &Unplugged);
        assert_eq!(cause_of_abort(error), "unplugged");
        assert_eq!(panel.given, [Countdown(24), Countdown(0)]);
    }
}

/// Runs a wait once for each step, on a display that gives an error there. A step is a message of
/// the whole run, and how many readings have been taken by then.
fn assert_each_message_can_end_the_call(
    wait: Wait,
    last_volts: f64,
    readings: &[f64],
    steps: &[(Message, usize)],
) {
    let mut messages = Vec::new();
    for (at, (message, reads)) in steps.iter().enumerate() {
        messages.push(message.clone());
        let probe = ScriptedProbe::reading(readings);
        let mut panel = RecordingPanel::with(Flaw::ErrorAt(at));
        let error = wait.error(&SETUP, last_volts, &mut panel, &probe);
        assert_eq!(cause_of_abort(error), "no display", "message {at}");
        assert_eq!(panel.given, messages);
        assert_eq!(probe.reads(), *reads);
    }
}

#[test]
fn an_error_from_the_panel_ends_the_single_reading_wait_at_that_message() {
    let steps = [
        (Countdown(1014), 0),
        (Countdown(1000), 0),
        (Countdown(0), 0),
        (StillCharged(500.0), 1),
        (Countdown(24), 1),
        (Countdown(0), 1),
        (Safe(49.0), 2),
    ];
    assert_each_message_can_end_the_call(
        Wait::UntilSafe,
        OVER_A_SECOND_VOLTS,
        &[500.0, 49.0],
        &steps,
    );
}

#[test]
fn an_error_from_the_panel_ends_the_confirmed_wait_at_that_message() {
    let steps = [
        (Countdown(24), 0),
        (Countdown(0), 0),
        (StillCharged(50.0), 1),
        (Countdown(5), 1),
        (Countdown(0), 1),
        (Unconfirmed(40.0, 1, 3), 2),
        (Countdown(5), 2),
        (Countdown(0), 2),
        (Unconfirmed(30.0, 2, 3), 3),
        (Countdown(5), 3),
        (Countdown(0), 3),
        (Safe(20.0), 4),
    ];
    assert_each_message_can_end_the_call(
        Wait::UntilConfirmed,
        500.0,
        &[50.0, 40.0, 30.0, 20.0],
        &steps,
    );
}

#[test]
fn a_fault_is_shown_last_and_an_error_from_the_panel_takes_its_place() {
    let slow = Setup {
        capacitance_farads: 1e10,
        bleed_ohms: 1e10,
        ..SETUP
    };
    let countdown = [Countdown(24), Countdown(0)];
    let cases = [
        (
            SETUP,
            ProbeRead::Volts(5000.0),
            Fault::BadReading,
            &countdown[..],
        ),
        (
            SETUP,
            ProbeRead::Failed("no contact".into()),
            Fault::ProbeFailed("no contact".into()),
            &countdown,
        ),
        (
            SETUP,
            ProbeRead::Canceled,
            Fault::ProbeFailed("it gave up on the reading".into()),
            &countdown,
        ),
        (slow, ProbeRead::Volts(1.0), Fault::WaitTooLong, &[]),
    ];
    for (setup, answer, fault, before) in cases {
        let messages = [before, &[not_cleared(&fault)]].concat();
        for wait in BOTH_WAITS {
            let probe = ScriptedProbe::new([answer.clone()]);
            let mut panel = RecordingPanel::default();
            let error = wait.error(&setup, 500.0, &mut panel, &probe);
            assert_eq!(error.failed(), Some(fault.clone()));
            assert_eq!(panel.given, messages);

            let probe = ScriptedProbe::new([answer.clone()]);
            let mut panel = RecordingPanel::with(Flaw::ErrorAt(before.len()));
            let error = wait.error(&setup, 500.0, &mut panel, &probe);
            assert_eq!(cause_of_abort(error), "no display");
            assert_eq!(panel.given, messages);
        }
    }
}

#[test]
fn an_error_from_the_panel_on_giving_up_ends_the_call_with_that_error() {
    let probe = ScriptedProbe::reading(&[500.0; 9]);
    let mut panel = RecordingPanel::with(Flaw::ErrorAt(9));
    let error = Wait::UntilConfirmed.error(&SETUP, 500.0, &mut panel, &probe);
    assert_eq!(cause_of_abort(error), "no display");
    let warning = not_cleared(&Fault::OutOfTime(record(500.0, 3, 72)));
    assert_eq!(panel.given[8..], [StillCharged(500.0), warning]);
}

#[test]
fn a_panic_in_the_panel_reaches_the_caller_and_the_next_call_starts_afresh() {
    let probe = ScriptedProbe::reading(&[49.0]);
    let mut panel = RecordingPanel::with(Flaw::Panic);
    let panic = catch_unwind(AssertUnwindSafe(|| {
        block_on(wait_until_safe(&SETUP, 5000.0, &mut panel, &probe))
    }));
    assert_eq!(panic.unwrap_err().downcast_ref(), Some(&"no display"));
    assert_eq!(panel.given, [Countdown(47)]);
    assert_eq!(probe.reads(), 0);

    let (outcome, panel) = run_until_safe(&SETUP, 5000.0, &probe);
    assert_eq!(outcome.unwrap(), 49.0);
    assert_eq!(panel.given, [Countdown(47), Countdown(0), Safe(49.0)]);
}

// ---- Dropping a call, and making several at once ----

#[test]
fn the_station_can_give_up_on_a_long_wait_or_a_silent_probe() {
    let slow = Setup {
        capacitance_farads: 1.0,
        ..SETUP
    };
    for (last_volts, reads) in [(5000.0, 0), (0.0, 1)] {
        let probe = ScriptedProbe::reading(&[]);
        let mut panel = RecordingPanel::default();
        let call = wait_until_safe(&slow, last_volts, &mut panel, &probe);
        drop_when(call, || true);
        assert_eq!(probe.reads(), reads);
        assert_eq!(panel.without_countdowns(), []);
    }
}

#[test]
fn the_station_can_drop_the_call_partway_through_the_count() {
    // It's dropped during an hour's gap, and then while the probe is silent.
    for (gap_ms, reads) in [(3_600_000, 1), (1, 2)] {
        let confirmation = Confirmation {
            count: 2,
            gap_ms,
            limit_ms: i64::MAX,
        };
        let probe = ScriptedProbe::reading(&[40.0]);
        let mut panel = RecordingPanel::default();
        let call = wait_until_confirmed(&SETUP, 0.0, &confirmation, &mut panel, &probe);
        drop_when(call, || probe.reads() >= reads);
        assert_eq!(probe.reads(), reads);
        assert_eq!(panel.without_countdowns(), [Unconfirmed(40.0, 1, 2)]);
    }
}

#[test]
fn cables_that_wait_at_the_same_time_keep_their_own_readings() {
    thread::scope(|scope| {
        for volts in (0..16).map(f64::from) {
            scope.spawn(move || {
                let probe = ScriptedProbe::reading(&[500.0 + volts, volts]);
                let (outcome, panel) = run_until_safe(&SETUP, 5000.0, &probe);
                assert_eq!(outcome.unwrap(), volts);
                assert_eq!(
                    panel.without_countdowns(),
                    [StillCharged(500.0 + volts), Safe(volts)]
                );
            });
        }
    });
}
