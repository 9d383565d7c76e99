<!doctype html>
<html lang="en">
<head>
  <meta charset="utf-8">
  <meta name="viewport" content="width=device-width, initial-scale=1">
  <title>Spring Down the Stairs</title>
  <meta name="description" content="Tip a coil spring off the top step, and walk it down to the doormat.">
  %SCRIPTS%
  %STYLES%
</head>
<body></body>
</html>
