//! A test station with a simulated cable. It takes the voltage that the test left on the cable.
//! `--confirmed` runs the confirmed wait, and `--open-resistor` runs it on a cable that can't bleed.
use std::io::{stdout, Write};
use std::process::ExitCode;
use std::time::Instant;
use stet_discharge::stet::{block_on, BoxError, Error};
use stet_discharge::{
    wait_until_confirmed, wait_until_safe, Confirmation, Fault, Panel, Probe, ProbeRead, Record,
    Setup,
};

const SETUP: Setup = Setup {
    capacitance_farads: 0.5e-6,
    bleed_ohms: 1e6,
    safe_volts: 50.0,
    probe_max_volts: 1000.0,
    calibration_factor: 1.0,
};

const CONFIRMATION: Confirmation = Confirmation {
    count: 3,
    gap_ms: 500,
    limit_ms: 5000,
};

/// Has 5% more capacitance than `SETUP` says, so the first wait isn't enough.
struct SimulatedCable {
    bleed_ohms: f64,
    start_volts: f64,
    start: Instant,
}

impl Probe for SimulatedCable {
    async fn read(&self, _max_volts: f64) -> Result<ProbeRead, BoxError> {
        let time_constant = 1.05 * SETUP.capacitance_farads * self.bleed_ohms;
        let volts = self.start_volts * (-self.start.elapsed().as_secs_f64() / time_constant).exp();
        // Like a real meter, it has a fixed number of digits.
        Ok(ProbeRead::Volts((volts * 10.0).ceil() / 10.0))
    }
}

struct Terminal;

impl Panel for Terminal {
    fn show_countdown(&mut self, ms_left: i64) -> Result<(), BoxError> {
        if ms_left > 0 {
            writeln!(
                stdout(),
                "DO NOT UNPLUG: next reading in {}.{:03} s",
                ms_left / 1000,
                ms_left % 1000
            )?;
        }
        Ok(())
    }

    fn show_still_charged(&mut self, volts: f64) -> Result<(), BoxError> {
        Ok(writeln!(stdout(), "DO NOT UNPLUG: still at {volts} V")?)
    }

    fn show_unconfirmed(&mut self, volts: f64, place: i64, count: i64) -> Result<(), BoxError> {
        writeln!(stdout(), "DO NOT UNPLUG: {volts} V, {place} of {count}")?;
        Ok(())
    }

    fn show_safe(&mut self, volts: f64) -> Result<(), BoxError> {
        Ok(writeln!(stdout(), "SAFE: the probe reads {volts} V")?)
    }

    fn show_not_cleared(&mut self, reason: String) -> Result<(), BoxError> {
        Ok(writeln!(stdout(), "DO NOT UNPLUG: not cleared: {reason}")?)
    }
}

enum Demo {
    SingleReading,
    Confirmed,
    OpenResistor,
}

fn arguments() -> Option<(Demo, f64)> {
    let args: Vec<_> = std::env::args_os().skip(1).collect();
    let (demo, volts) = match &args[..] {
        [volts] => (Demo::SingleReading, volts),
        [flag, volts] if flag == "--confirmed" => (Demo::Confirmed, volts),
        [flag, volts] if flag == "--open-resistor" => (Demo::OpenResistor, volts),
        _ => return None,
    };
    Some((demo, volts.to_str()?.parse().ok()?))
}

async fn discharge(demo: Demo, last_volts: f64) -> Result<(), Error<Fault>> {
    let cable = SimulatedCable {
        bleed_ohms: match demo {
            Demo::SingleReading | Demo::Confirmed => SETUP.bleed_ohms,
            Demo::OpenResistor => f64::INFINITY,
        },
        start_volts: last_volts,
        start: Instant::now(),
    };
    if let Demo::SingleReading = demo {
        wait_until_safe(&SETUP, last_volts, &mut Terminal, &cable).await?;
        return Ok(());
    }

    let outcome =
        wait_until_confirmed(&SETUP, last_volts, &CONFIRMATION, &mut Terminal, &cable).await;
    if let Ok(record) | Err(Error::Failed(Fault::OutOfTime(record))) = &outcome {
        let Record {
            volts,
            readings,
            slept_ms,
        } = record;
        eprintln!("record: {volts} V, {readings} readings, {slept_ms} ms slept");
    }
    outcome.map(|_| ())
}

fn main() -> ExitCode {
    let Some((demo, last_volts)) = arguments() else {
        eprintln!("usage: station [--confirmed | --open-resistor] VOLTS");
        return ExitCode::from(2);
    };

    match block_on(discharge(demo, last_volts)) {
        Ok(()) => ExitCode::SUCCESS,
        Err(error) => {
            eprintln!("DO NOT UNPLUG: {error}");
            ExitCode::FAILURE
        }
    }
}
