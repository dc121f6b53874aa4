// The player's choices, which the browser keeps between visits.
import json { Json }
import storage

pub data Settings { is_unhurried: Bool = false, is_muted: Bool = false }
Settings is Json

pub const usual_seconds = 8
pub const unhurried_seconds = 20

live saved = storage.slot("settings", Settings {})

pub live is_muted = @saved.value.is_muted
pub live is_unhurried = @saved.value.is_unhurried
pub live seconds_to_choose = if @is_unhurried { unhurried_seconds } else { usual_seconds }

pub fn set_muted(is_on: Bool) { @saved.change(it => it.is_muted = is_on) }
pub fn set_unhurried(is_on: Bool) { @saved.change(it => it.is_unhurried = is_on) }
