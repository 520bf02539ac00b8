// Lists the rules that take several calls to state, so that a release proves them. Nothing in
// proved/ ever runs. README.md says which claims are behind each promise.
import ./proved/comparisons
import ./proved/control
import ./proved/crossings
import ./proved/faults
import ./proved/host_calls
import ./proved/saved_modules
