// How saves appear in replies. These have their own types, so that a field that's added to a stored
// row isn't sent by accident.
import json { Json }
import ./progress { Progress }
import ./save { Restore, Save }
import ./versions { Packs }

pub data SaveView {
  id: Text,
  parent: Text?,
  number: Int,
  branch: Int,
  device: Text,
  format: Int,
  packs: Packs,
  progress: Progress,
  size: Int,
  sha256: Text,
  saved_at: Moment,
  restore: Restore?,
}

pub SaveView is Json { writes_null = true }

pub spec fn SaveView.shows(self, save: Save) -> Bool {
  @id == save.id
    and @format == save.needs.format
    and identical(@packs, save.needs.packs)
    and identical(@progress, save.progress)
}

pub fn SaveView.new(save: Save) -> SaveView {
  claim result.shows(save)

  Save {
    id,
    parent,
    lineage,
    device,
    needs,
    progress,
    size,
    sha256,
    saved_at,
    restore,
    is_retry: _,
    retries: _,
  } = save

  SaveView {
    id,
    parent,
    number: lineage.number,
    branch: lineage.branch,
    device,
    format: needs.format,
    packs: needs.packs,
    progress,
    size,
    sha256,
    saved_at,
    restore,
  }
}
