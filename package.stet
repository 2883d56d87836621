stet 56 sha384:658c0ceddce032c2ec93ad0d6c2df790ca35b82e3f3ce2910de0543e517042ed50e513aa28f6096ac7d51be6bb79e9c1

// The sites that the page may load from or send to. It checks each address against this as it runs (stet doc NEEDS, Pages).
limits site
  may connect to self

  // Only the planner's own Lock and Unlock change a lock.
  only site/src/state/commands, site/src/rules/example may use site/src/rules/farm.Farm.set_locked

  // Only the editor writes the farm, so that each change has its step for Undo.
  only site/src/state/editor may use site/src/state/saving.save

ui site/
