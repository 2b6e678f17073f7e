<!doctype html>
<html lang="en">
<head>
  <meta charset="utf-8">
  <meta name="viewport" content="width=device-width, initial-scale=1">
  <title>Lend Me Your Arm</title>
  <meta name="description" content="Care for creatures who converse by trading limbs.">
  %SCRIPTS%
  %STYLES%
</head>
<body></body>
</html>
