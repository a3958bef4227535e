# hashcheck

Examines a student's dump of a hash table that uses linear probing.
