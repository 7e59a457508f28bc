test cause_of {
  :cpu    => :time_limit
  :memory => :memory_limit
  :panic  => :internal_error
}
