dog_name,licenses
Biscuit,104
Luna,97
Captain,83
Pickle,61
Maple,45
Barnacle,7
