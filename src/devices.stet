// A device says what it has installed with each request. If the server remembered that instead, it
// would be wrong as soon as a pack was uninstalled.
import error
import server/http
import ./versions { Format, Installed, Label }

// This reads ?format=3&oldest_format=2&pack=autumn&pack=winter.
pub data DeviceQuery is http.Query { format: Format, oldest_format: Format = 0, pack: List<Label> }

pub fn DeviceQuery.installed(self) -> Installed {
  if @oldest_format > @format {
    fail error.bad_request("oldest_format can't be above format.")
  }

  Installed { oldest_format: @oldest_format, format: @format, packs: Set.of(@pack) }
}
