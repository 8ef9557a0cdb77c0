// The choices that last from one visit to the next.
import json { Json }
import storage
import ./rules/tactics { Mood }

data Preferences { mood: Mood = :crafty }
Preferences is Json

live saved = storage.slot("preferences", Preferences {})

pub live mood = @saved.value.mood

pub fn set_mood(chosen: Mood) { @saved.change(it => it.mood = chosen) }
