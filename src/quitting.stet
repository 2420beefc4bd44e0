// Decides when q has to warn that the saved directions are out of date.
import ./network { Network }

pub type QuitGuard {
  // The map, with its closings and its limit, as it was at the last successful save.
  saved_county: Frozen<Network>? = none,
  // This includes the key that's being handled. A click isn't a key.
  keys_since_warning: Int? = none,
}

pub fn QuitGuard.new() -> QuitGuard { QuitGuard {} }

pub fn QuitGuard.record_save(edit self, county: Network) { @saved_county = Frozen.of(county) }

pub fn QuitGuard.count_key(edit self) {
  if edit @keys_since_warning is some(count) { count += 1 }
}

// A q gets a warning if the map isn't as it was saved, unless it's the very next key after one.
pub fn QuitGuard.warns(edit self, county: Network) -> Bool {
  is_out_of_date = @saved_county is some(saved) and saved.value != county
  if not is_out_of_date or @keys_since_warning == 1 { return false }

  @keys_since_warning = 0
  true
}
