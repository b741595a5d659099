// The tables that the reader can browse.
import ./portal
import ./rules/atlas { Atlas }

pub live portal_tables = portal.datasets()
pub live all = Atlas(@portal_tables)
