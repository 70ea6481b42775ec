# How Long This Ad Can Run

An HTTP service on Postgres that intersects the licenses for everything in an advertisement, to find
where and when each cut can be shown.
