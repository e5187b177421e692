stet 55

limits
  // line.stet only writes values once they're masked, so no other module may write to the log.
  only line, demo/main, tests/probe may use Log except Log.is_enabled, LogLine
  only pseudolog, demo/main may use Log.is_enabled
  only field, line, demo/main, tests/probe may use LogLine
