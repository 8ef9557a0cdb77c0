// The choices that last from one visit to the next.
import json { Json }
import storage
import ./rules/tactics { Mood }

data Preferences { mood: Mood = :crafty, is_muted: Bool = false, deals_own: Bool = true }
Preferences is Json

live saved = storage.slot("preferences", Preferences {})

pub live mood = @saved.value.mood
pub live is_muted = @saved.value.is_muted
pub live deals_own = @saved.value.deals_own

pub fn set_mood(chosen: Mood) { @saved.change(it => it.mood = chosen) }

pub fn toggle_sound() { @saved.change(it => it.is_muted = not it.is_muted) }

pub fn set_deals_own(is_on: Bool) { @saved.change(it => it.deals_own = is_on) }
