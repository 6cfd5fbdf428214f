<!doctype html>
<html lang="en">
<head>
  <meta charset="utf-8">
  <meta name="viewport" content="width=device-width, initial-scale=1">
  <title>Pigment Sample Tray</title>
  <meta name="description" content="Put paint samples, blanks and reference standards in a safe run order.">
  %SCRIPTS%
  %STYLES%
</head>
<body></body>
</html>
