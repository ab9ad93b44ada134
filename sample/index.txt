# DOCUMENT   SEQ RECORDED CODE PARCEL             REFERENCE    GRANTOR                        SHARE     GRANTEE                        PORTION
1978-00412     1 19780314 WD   14-220-031                      HOLLOWAY EDWIN                           BRANDT OTTO
1978-00412     2               14-220-032
1991-02207     1 19910822 DEED 14-220-031         1978-00412   BRANDT OTTO                              BRANDT CLARA                   1/3
1991-02207     2                                                                                        BRANDT FELIX                   1/3
1991-02207     3                                                                                        BRANDT IDA                     1/3
1999-05120     1 19991102 QCD  14-220-031                      OKAFOR IDA                               BRANDT CLARA
2003-01877     1 20030409 MTG  14-220-031                      BRANDT CLARA                             PRAIRIE SAVINGS BANK
2006-03341     1 20060717 MTG  14-220-031                      BRANDT CLARA                             PRAIRIE SAVINGS BANK
2008-00950     1 20080226 ASGN                    2006-03341   PRAIRIE SAVINGS BANK                     MERIDIAN LOAN TRUST
2012-00066     1 20120109 REL                     2003-01877   PRAIRIE SAVINGS BANK                     BRANDT CLARA
2019-04410     1 20190930 WD   14-220-031         1991-02207   BRANDT CLARA                             NGUYEN LINH
2019-04410     2                                               BRANT FELIX
