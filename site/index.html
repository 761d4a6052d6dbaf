<!doctype html>
<html lang="en">
<head>
  <meta charset="utf-8">
  <meta name="viewport" content="width=device-width, initial-scale=1">
  <meta name="description" content="An invented excavation. Scroll, and a floor of shards becomes three jugs.">
  <title>Three Jugs, Dropped Together</title>
  %SCRIPTS%
  %STYLES%
</head>
<body></body>
</html>
