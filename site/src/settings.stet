// How the volunteer likes their call-outs, which is kept between visits.
import json { Json }
import storage
import ./rules/callout { Level }

data Settings { level: Level = :mixed, is_timed: Bool = true }
Settings is Json

live saved = storage.slot("settings", Settings {})

pub live level = @saved.value.level
pub live is_timed = @saved.value.is_timed

pub fn choose_level(level: Level) { @saved.change(it => it.level = level) }

pub fn choose_timing(is_timed: Bool) { @saved.change(it => it.is_timed = is_timed) }
