// The entries that one of the server's strips or parts answers for. Only claims use these.

// They count as if the table had them from `first` on.
pub spec data Run { first: Int, entries: List<Int> }
