<!doctype html>
<html lang="en">
<head>
  <meta charset="utf-8">
  <meta name="viewport" content="width=device-width, initial-scale=1">
  <title>How serious is this incident?</title>
  <meta name="description" content="An outage interview that counts the affected customers, assigns a severity and drafts a status message.">
  %SCRIPTS%
  %STYLES%
</head>
<body></body>
</html>
