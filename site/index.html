<!doctype html>
<html lang="en">
<head>
  <meta charset="utf-8">
  <meta name="viewport" content="width=device-width, initial-scale=1">
  <title>Bend It in Neon</title>
  <meta name="description" content="Write or draw a shop sign, and see it bent in glowing glass.">
  %SCRIPTS%
  %STYLES%
</head>
<body></body>
</html>
