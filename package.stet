stet 56 sha384:658c0ceddce032c2ec93ad0d6c2df790ca35b82e3f3ce2910de0543e517042ed50e513aa28f6096ac7d51be6bb79e9c1

// The sites that the page may load from or send to. It checks each address against this as it runs (stet doc NEEDS, Pages).
limits site
  may connect to self
  // Any function in the session's file could write its tale, so the page may call only these, which
  // the claims about bursting cover.
  nobody may use site/src/rules/session.stet except site/src/rules/session.Session.new, site/src/rules/session.Session.play, site/src/rules/session.Session.can_take_back, site/src/rules/session.Session.take_back, site/src/rules/session.Session.put_back, site/src/rules/session.Session.forget_undone, site/src/rules/session.Session.start_over

ui site/
