// How the volunteer likes their call-outs, which is kept between visits.
import json { Json }
import storage
import ./rules/callout { Level }
import ./rules/question { MapKind }

data Settings {
  level: Level = :mixed,
  is_timed: Bool = true,
  map: MapKind = :training,
  is_romer_out: Bool = false,
}

Settings is Json

live saved = storage.slot("settings", Settings {})

pub live level = @saved.value.level
pub live is_timed = @saved.value.is_timed
pub live map = @saved.value.map
pub live is_romer_out = @saved.value.is_romer_out

pub fn choose_level(level: Level) { @saved.change(it => it.level = level) }

pub fn choose_timing(is_timed: Bool) { @saved.change(it => it.is_timed = is_timed) }

pub fn choose_map(map: MapKind) { @saved.change(it => it.map = map) }

pub fn choose_romer(is_out: Bool) { @saved.change(it => it.is_romer_out = is_out) }
