// A register of equipment services that fall due by date or by running hours.
