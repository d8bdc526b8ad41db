// A flash in memory, whose power can fail at any change.
import error
import protocol/status { Status }
import ./firmware { Area, Flash }

pub shared type FakeFlash {
  pub status: Status? = none,
  pub areas: Map<Area, List<u8>> = Map(),
  pub changes_until_failure: Int? = none,  // A write that fails leaves half of its bytes.
}

fn FakeFlash.count_change(edit self) fails error.Error {
  left = @changes_until_failure else return
  @changes_until_failure = if left == 0 { none } else { left - 1 }
  if left == 0 { fail error.other("the power failed") }
}

pub FakeFlash is Flash {
  fn load_status(self) -> Status? { @status }

  fn save_status(edit self, status: Status) fails error.Error {
    @count_change()
    @status = status
  }

  fn read(self, area: Area) -> List<u8> { @areas.get(area) else [] }

  fn erase(edit self, area: Area) fails error.Error {
    @count_change()
    @areas[area] = []
  }

  fn write(edit self, area: Area, bytes: [u8]) fails error.Error {
    expect @areas.get(area) is some([])
    @areas[area] = copy bytes[..bytes.size / 2]
    @count_change()
    @areas[area] = copy bytes
  }
}
