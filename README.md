# Every Size From One Crusher

An HTTP service on Postgres that tracks a quarry's stone piles and plans its crusher's runs.
