<!doctype html>
<html lang="en">
<head>
  <meta charset="utf-8">
  <meta name="viewport" content="width=device-width, initial-scale=1">
  <meta name="description" content="A submersible dive by time and by depth: its water layers, its visits to each depth, and its thermometer lag.">
  <link rel="icon" href="/icon.svg">
  <title>Water Column</title>
  %SCRIPTS%
  %STYLES%
</head>
<body></body>
</html>
