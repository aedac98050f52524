// The tryout that's open, which is saved in the browser.
import storage
import ./rules/sample { sample }
import ./rules/standings { Standings }

live saved = storage.slot("tryout", sample())

pub live tryout = @saved.value
pub live standings = Standings(@tryout)
