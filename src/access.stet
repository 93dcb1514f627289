// Who may do what. A handler's first parameter is one of the callers below.
import json { Json }
import server/http

// A higher rank includes the lower ones. Ranks are saved with the accounts, so don't renumber them.
pub table Role | rank: Int {
  outsider     | 0
  writer       | 1
  editor       | 2
  chief        | 3
}

pub Role is Json

pub type Chief = http.Staff<Text>
