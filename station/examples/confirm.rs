use std::cell::Cell;
use std::process::ExitCode;
use stet_discharge::stet::{block_on, BoxError};
use stet_discharge::{wait_until_confirmed, Confirmation, Panel, Probe, ProbeRead, Setup};

/// Stands in for your meter's driver. Each of its readings is half the one before.
struct PretendProbe(Cell<f64>);

impl Probe for PretendProbe {
    async fn read(&self, _max_volts: f64) -> Result<ProbeRead, BoxError> {
        Ok(ProbeRead::Volts(self.0.replace(self.0.get() / 2.0)))
    }
}

/// Stands in for your display, where each message replaces the one before.
struct Screen;

impl Screen {
    fn show(&mut self, text: &str) -> Result<(), BoxError> {
        println!("{text}");
        Ok(())
    }
}

impl Panel for Screen {
    fn show_countdown(&mut self, ms_left: i64) -> Result<(), BoxError> {
        self.show(&format!("DO NOT UNPLUG: next reading in {ms_left} ms"))
    }
    fn show_still_charged(&mut self, volts: f64) -> Result<(), BoxError> {
        self.show(&format!("DO NOT UNPLUG: still at {volts} V"))
    }
    fn show_unconfirmed(&mut self, volts: f64, place: i64, count: i64) -> Result<(), BoxError> {
        self.show(&format!("DO NOT UNPLUG: {volts} V, {place} of {count}"))
    }
    fn show_safe(&mut self, volts: f64) -> Result<(), BoxError> {
        self.show(&format!("SAFE: {volts} V"))
    }
    fn show_not_cleared(&mut self, reason: String) -> Result<(), BoxError> {
        self.show(&format!("DO NOT UNPLUG: not cleared: {reason}"))
    }
}

async fn after_test(last_volts: f64, probe: &impl Probe) -> Result<(), BoxError> {
    // A call that's refused shows nothing, which would leave the previous cable's "safe" in view.
    Screen.show("DO NOT UNPLUG")?;

    let setup = Setup {
        capacitance_farads: 2e-7,
        bleed_ohms: 1e6,
        safe_volts: 50.0,
        probe_max_volts: 1000.0,
        calibration_factor: 1.0, // Use the one on your probe's certificate.
    };
    let confirmation = Confirmation {
        count: 3,
        gap_ms: 507, // Not a whole number of mains cycles. The probe still has to filter hum.
        limit_ms: 30_000,
    };
    wait_until_confirmed(&setup, last_volts, &confirmation, &mut Screen, probe).await?;
    Ok(())
}

fn main() -> ExitCode {
    if let Err(error) = block_on(after_test(5000.0, &PretendProbe(Cell::new(40.0)))) {
        // The display may be what failed, so a real station also needs a lamp or a buzzer.
        eprintln!("DO NOT UNPLUG, ground the cable: {error}");
        return ExitCode::FAILURE;
    }
    ExitCode::SUCCESS
}
