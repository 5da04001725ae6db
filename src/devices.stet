// A device says what it has installed with each request. If the server remembered that instead, it
// would be wrong as soon as a pack was uninstalled.
import error
import server/http
import ./versions { Format, Installed, Label, Needs }

// This reads ?format=3&oldest_format=2&pack=autumn&pack=winter.
pub data DeviceQuery is http.Query { format: Format, oldest_format: Format = 0, pack: List<Label> }

pub spec fn DeviceQuery.has_all(self, needs: Needs) -> Bool {
  @oldest_format <= needs.format <= @format and every pack in needs.packs { @pack.has(pack) }
}

pub spec fn DeviceQuery.describes(self, installed: Installed) -> Bool {
  installed.oldest_format == @oldest_format
    and installed.format == @format
    and every pack: Label { installed.packs.has(pack) == @pack.has(pack) }
}

pub fn DeviceQuery.installed(self) -> Installed {
  claim if @oldest_format <= @format { succeeds and @describes(result) } else { fails }

  if @oldest_format > @format {
    fail error.bad_request("oldest_format can't be above format.")
  }

  Installed { oldest_format: @oldest_format, format: @format, packs: Set.of(@pack) }
}
