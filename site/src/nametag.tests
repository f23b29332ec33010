import ./rules/mailbox { snail_count }

expect Set.of(names).size == snail_count
