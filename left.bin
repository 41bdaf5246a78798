0930green=35