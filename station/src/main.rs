//! A test station with a simulated cable. It takes the voltage that the test left on the cable.
use std::io::{stdout, Write};
use std::process::ExitCode;
use std::time::Instant;
use stet_discharge::stet::{block_on, BoxError};
use stet_discharge::{wait_until_safe, Panel, Probe, ProbeRead, Setup};

const SETUP: Setup = Setup {
    capacitance_farads: 0.5e-6,
    bleed_ohms: 1e6,
    safe_volts: 50.0,
    probe_max_volts: 1000.0,
};

/// Has 5% more capacitance than `SETUP` says, so the first wait isn't enough.
struct SimulatedCable {
    start_volts: f64,
    start: Instant,
}

impl Probe for SimulatedCable {
    async fn read(&self, _max_volts: f64) -> Result<ProbeRead, BoxError> {
        let time_constant = 1.05 * SETUP.capacitance_farads * SETUP.bleed_ohms;
        let volts = self.start_volts * (-self.start.elapsed().as_secs_f64() / time_constant).exp();
        // Like a real meter, it has a fixed number of digits.
        Ok(ProbeRead::Volts((volts * 10.0).ceil() / 10.0))
    }
}

struct Terminal;

impl Panel for Terminal {
    fn show_countdown(&mut self, ms_left: i64) -> Result<(), BoxError> {
        if ms_left > 0 {
            writeln!(
                stdout(),
                "DO NOT UNPLUG: next reading in {}.{:03} s",
                ms_left / 1000,
                ms_left % 1000
            )?;
        }
        Ok(())
    }

    fn show_still_charged(&mut self, volts: f64) -> Result<(), BoxError> {
        Ok(writeln!(stdout(), "DO NOT UNPLUG: still at {volts} V")?)
    }

    fn show_unconfirmed(&mut self, volts: f64, place: i64, count: i64) -> Result<(), BoxError> {
        writeln!(stdout(), "DO NOT UNPLUG: {volts} V, {place} of {count}")?;
        Ok(())
    }

    fn show_safe(&mut self, volts: f64) -> Result<(), BoxError> {
        Ok(writeln!(stdout(), "SAFE: the probe reads {volts} V")?)
    }
}

fn volts_argument() -> Option<f64> {
    let args: Vec<_> = std::env::args_os().skip(1).collect();
    let [volts] = &args[..] else { return None };
    volts.to_str()?.parse().ok()
}

fn main() -> ExitCode {
    let Some(last_volts) = volts_argument() else {
        eprintln!("usage: station VOLTS");
        return ExitCode::from(2);
    };

    let cable = SimulatedCable {
        start_volts: last_volts,
        start: Instant::now(),
    };
    match block_on(wait_until_safe(&SETUP, last_volts, &mut Terminal, &cable)) {
        Ok(_) => ExitCode::SUCCESS,
        Err(error) => {
            eprintln!("DO NOT UNPLUG: {error}");
            ExitCode::FAILURE
        }
    }
}
