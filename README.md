# Patient Link to a Tractor

A diagnostic relay that satisfies a tractor's and a service tool's tight timers across a slow link, without ever inventing a result.
