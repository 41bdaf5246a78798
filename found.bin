0900green=20