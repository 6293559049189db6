agency_id,agency_name,agency_url,agency_timezone
HT,Harbor Transit,https://transit.example,America/New_York
