<!doctype html>
<html lang="en">
<head>
  <meta charset="utf-8">
  <meta name="viewport" content="width=device-width, initial-scale=1">
  <meta name="description" content="River forecasts for each village, in terms of its own landmarks.">
  <title>Flood Board</title>
  %SCRIPTS%
  %STYLES%
</head>
<body></body>
</html>
